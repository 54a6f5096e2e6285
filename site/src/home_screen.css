.hero { max-width: 44rem; padding-block: 1rem }
.hero h1 { font-size: clamp(2rem, 5vw, 2.875rem); line-height: 1.1 }
.hero p { margin-top: .75rem; font-size: 1.125rem; line-height: 1.5 }

h2 { margin-block: .25rem 1rem; font: 700 1.25rem var(--font-heading) }
.queues { display: grid; grid-template-columns: repeat(auto-fill, minmax(min(19rem, 100%), 1fr)); gap: 1rem }

.steps h3 { display: flex; align-items: center; gap: .5rem; color: var(--primary-text) }
.steps p { margin: .375rem 0 0; color: var(--muted-foreground) }
