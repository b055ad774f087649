.controls {
  display: grid;
  grid-template-columns: repeat(auto-fit, minmax(min(100%, 10rem), 1fr));
  gap: 0.8rem 1rem;
  align-items: end;
}

.caption { display: flex; justify-content: space-between; gap: 0.5em; font-weight: 600 }
.caption em { color: var(--butter); font-weight: 400; white-space: nowrap }

.buttons { display: flex; gap: 0.35rem }
button { flex: 1; padding-inline: 0.4rem }
.buttons button[aria-pressed="true"] { background: var(--butter); color: var(--wall) }
p { margin: 0; color: var(--soft); font-size: 0.78rem; line-height: 1.35 }
