nav a { position: relative }
.waiting-count { position: absolute; inset-block-start: -0.15rem; inset-inline-end: 0; min-width: 1rem; border-radius: 1rem; background: var(--primary); color: var(--primary-foreground); font-size: 0.7rem; font-weight: 700; line-height: 1rem; text-align: center }
