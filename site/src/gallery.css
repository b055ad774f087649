.gallery { padding: 1.5rem max(1rem, 2%) 3rem; border-top: 2px solid var(--brass) }
h2 { font-size: 1.7rem }
p { margin: 0.3rem 0 1.2rem }
p, span { color: var(--soft) }

.panels {
  display: grid;
  grid-template-columns: repeat(auto-fill, minmax(min(100%, 32rem), 1fr));
  gap: 1.4rem 3px;
}

figure { margin: 0 }
canvas { display: block; width: 100%; height: auto; box-shadow: 0 0 0 3px var(--brass) }
figcaption { display: flex; flex-wrap: wrap; align-items: baseline; gap: 0 0.8em; margin-top: 0.6rem }
strong { color: var(--ivory) }
em { color: var(--butter) }
button { min-width: 7.5em; margin: 0 0.8em 0 auto }
