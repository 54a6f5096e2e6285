.chart { display: flex; overflow-x: auto; padding: 0 1.25rem .25rem; scrollbar-width: thin; --sheet-gap: 2px }

/* The axis runs on past the last week of a short chart. */
.chart::after { content: ""; flex: 1 0 0; margin-bottom: 3.5rem; border-bottom: 1px solid var(--input) }

.week { position: relative; flex: 1000 0 36px; min-width: 0; max-width: 4.5rem; display: flex; flex-direction: column; align-items: stretch; gap: 0; padding-top: 4.75rem; border-radius: 6px; font-weight: 400 }
.week:hover { background: var(--muted) }
.week:has(:checked) { background: var(--selected) }
.week:has(:focus-visible) { outline: 2px solid var(--ring); outline-offset: -2px }
.week input { position: absolute; inset: 0; z-index: 1; width: 100%; height: 100%; margin: 0; opacity: 0; cursor: pointer }

.plot { position: relative; display: flex; flex-direction: column; justify-content: flex-end; align-items: center; height: 11rem; padding-inline: 3px; border-bottom: 1px solid var(--input) }
.total { font-size: .75rem; color: var(--muted-foreground) }
.axis { display: grid; align-content: start; height: 3.5rem; padding-top: .25rem; text-align: center; font-size: .6875rem; line-height: 1.35; color: var(--muted-foreground) }
.axis b { font-size: .75rem; color: var(--foreground) }

.flag { position: absolute; top: .25rem; left: 50%; z-index: 1; translate: -50%; display: flex; align-items: center; gap: .25rem; padding: .125rem .5rem; border-radius: 1rem; background: var(--foreground); color: var(--background); font-size: .75rem; font-weight: 600; white-space: nowrap; pointer-events: none }

.you { padding: 0 .3125rem; border: 2px solid var(--foreground); border-radius: 1rem; background: var(--card); font-size: .75rem; font-weight: 700; white-space: nowrap }

/* The flag's pole fills whatever room is left above the bar. */
.front .plot::before { content: ""; flex: 1; margin-top: -3.25rem; border-left: 2px solid var(--foreground) }

.gap { flex: 0 0 36px; margin: 4.75rem 0 3.5rem; line-height: 36px; border-block: 1px dashed var(--border); writing-mode: vertical-rl; text-align: center; font-size: .75rem; color: var(--muted-foreground) }

.week-summary { padding: .75rem 1rem; border-radius: var(--radius); background: var(--selected) }
.week-summary p { margin: 0 }
