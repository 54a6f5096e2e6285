.case { position: relative; display: grid; grid-template-columns: minmax(0, 2fr) minmax(0, 3fr); gap: 1rem 2rem; border-inline-start: 5px solid var(--edge) }
.corner { position: absolute; inset-block-start: .75rem; inset-inline-end: .75rem }
.case > *, .case p, .about :global(h2) { margin: 0; overflow-wrap: anywhere }
.decided { --edge: var(--decided) }
.waiting { --edge: var(--waiting) }
.silent { --edge: var(--silent) }
.skipped, .overdue { --edge: var(--skipped) }

.about, .standing { display: grid; gap: .25rem; align-content: start; padding-inline-end: 1.75rem }
.about p, .standing p { color: var(--muted-foreground) }
.note { display: flex; align-items: center; gap: .375rem }
.standing strong { font: 700 1.625rem/1.15 var(--font-heading) }
.advice, .actions { grid-column: 1 / -1 }
.advice { max-width: none; padding: .75rem 1rem; border-radius: var(--radius); background: var(--destructive-soft); white-space: pre-line }

@media (width < 44rem) {
  .case { grid-template-columns: minmax(0, 1fr) }
}
