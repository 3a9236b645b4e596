.answer { display: grid; flex: 0 1 21rem; gap: 0.5rem }
.answer button { flex: 1; min-height: 3rem; border: 1px solid var(--input); background: var(--card); white-space: nowrap }
.answer button[aria-pressed=true] { border-color: var(--primary); background: var(--primary); color: var(--primary-foreground) }
.answer p { font-size: 0.9rem; text-align: center }
.picked { --tile-width: 19rem }
