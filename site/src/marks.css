.mark { display: inline-grid; flex: none; place-items: center; width: 1.4rem; height: 1.4rem; border-radius: 50%; color: var(--muted-foreground); font-size: 0.75rem; font-weight: 700; line-height: 1 }
.mark-received { background: light-dark(#d9ecc8, #2a4220); color: light-dark(#28561f, #bfe3a8) }
.mark-missed { background: light-dark(#b8481c, #f0935f); color: light-dark(#fff, #2a1204) }
.mark-ranked_none { background: var(--muted) }
.mark-away { border: 1px dashed var(--input) }
.legend { display: flex; flex-wrap: wrap; gap: 0.4rem 1rem; padding: 0; font-size: 0.85rem; list-style: none }
.legend li { display: flex; align-items: center; gap: 0.35rem; margin: 0 }
