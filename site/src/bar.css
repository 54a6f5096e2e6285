.bar { display: flex; flex: none; flex-direction: column; width: 100%; max-width: 2.75rem; border-radius: 3px 3px 0 0; overflow: hidden }
.part { flex: var(--count) 0 0 }
.part, .swatch { print-color-adjust: exact; forced-color-adjust: none }

/* While there's room, a thin line parts each case from the next. */
.has-sheets .part { mask: linear-gradient(to top, transparent var(--sheet-gap, 0px), black 0) 0 0 / 100% calc(100% / var(--count)) }

.decided { background: var(--decided) }
.waiting { background: var(--waiting) }
.skipped { background: var(--skipped) }
.silent { background: repeating-linear-gradient(135deg, var(--silent) 0 2px, var(--secondary) 2px 5px) }
.fast { background: radial-gradient(var(--card) 1.25px, transparent 1.75px) center / 6px 6px var(--fast) }

.disputed { opacity: .55 }
.disputed-sign { position: relative; flex: none; width: 1rem; border: 1px solid; border-radius: 3px; background: var(--card); color: var(--foreground); font-size: .75rem; font-weight: 700; line-height: .875rem; text-align: center }

.legend { display: flex; flex-wrap: wrap; gap: .25rem 1rem; margin: 0; padding: 0; list-style: none; font-size: .8125rem; color: var(--muted-foreground) }
.legend li { display: flex; align-items: center; gap: .375rem; margin: 0 }
.swatch { width: .875rem; height: .875rem; border-radius: 3px }
