.queue { position: relative; display: grid; grid-template: 1fr auto auto auto / minmax(0, 1fr); align-items: start; gap: .75rem }
.queue:hover { border-color: var(--primary) }
.queue > * { margin: 0 }
.queue strong { display: block; font: 700 1.5rem/1.2 var(--font-heading) }

/* The title's link covers the whole card. */
h3 a { color: var(--primary-text); font-size: 1rem; text-decoration: none }
h3 a::after { content: ""; position: absolute; inset: 0; z-index: 1 }

/* However many weeks there are, the gaps take at most a quarter of the width. */
.sketch { display: flex; gap: min(2px, 25% / var(--weeks)); height: 4.375rem; border-bottom: 1px solid var(--input) }
.sketch > span { flex: 0 1 1.25rem; display: flex; flex-direction: column; justify-content: flex-end; align-items: center; min-width: 0; padding-top: 1rem }

/* A small arrow points down at the front. */
.front::before { content: ""; flex: none; width: .625rem; height: .5rem; margin-bottom: .125rem; background: var(--foreground); clip-path: polygon(0 0, 100% 0, 50% 100%) }
