.stats { display: grid; grid-template-columns: 1.6fr 1fr 1fr 1fr; gap: 1rem 2rem; margin-block: 1.75rem }

.other-waits { gap: .75rem 2rem; margin-block: 0 1.75rem }
.other-waits dt { color: var(--foreground); font-size: 1rem; font-weight: 600 }
.other-waits dd { margin: 0; color: var(--muted-foreground); font-size: .8125rem }

@media (width < 60rem) {
  .stats { grid-template-columns: repeat(3, 1fr); column-gap: 1rem }
  .lead { grid-column: 1 / -1 }
  .stats dt + dd { font-size: 1.5rem }
}
