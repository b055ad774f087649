h2 { margin-top: 0; font-size: 1.22em; color: var(--ivory) }
p { margin: 0.15rem 0 0.6rem; color: var(--soft) }
p[role="alert"] { margin: 0.6rem 0 0; color: var(--butter) }
p[role="status"] { margin: 0 0 0.15rem; color: var(--butter); font-weight: 600 }
button { width: 100%; margin-top: 0.6rem; padding-inline: 0.4rem }

dl { display: grid; grid-template-columns: 1fr; gap: 0.15rem; margin: 0 }
dl > div { display: flex; align-items: center; gap: 0.5em }
dt, dd { font-size: inherit }
dt { color: var(--soft) }
dd { margin: 0 0 0 auto; font-weight: 600; font-variant-numeric: tabular-nums }

dl > div::before {
  content: "";
  width: 0.85em;
  height: 0.85em;
  border-radius: 3px;
  background: var(--glaze, linear-gradient(135deg, #8fe3c2 35%, #ff9fbe 0 65%, #ffe08a 0));
}

.by-left { --glaze: #ff5468 }
.by-right { --glaze: #5aa2ff }
