.baskets { display: grid; grid-template-columns: repeat(auto-fill, minmax(min(16rem, 100%), 1fr)); gap: 0.75rem; padding: 0; list-style: none }
.baskets > li { display: flex; flex-direction: column; gap: 0.75rem; margin: 0; padding: 1rem; break-inside: avoid }
.baskets > .mine { border-color: var(--primary) }
.owner { display: grid; grid-template-columns: auto 1fr; align-items: center; column-gap: 0.6rem; overflow-wrap: anywhere }
.owner .rank { grid-row: span 2; font-size: 1.75rem }
.owner h3 { margin: 0 }
.portions { flex: 1; margin: 0; padding: 0; list-style: none }
.portions li { display: flex; flex-wrap: wrap; column-gap: 0.5rem; margin: 0; padding-block: 0.3rem; border-top: 1px dashed var(--border); overflow-wrap: anywhere }
.portions strong { margin-inline-start: auto; white-space: nowrap }
