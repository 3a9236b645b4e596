.choice { display: flex; flex: 1; flex-wrap: wrap; align-items: center; gap: 0.25rem 0.5rem; min-width: 0 }
.crop-label { display: grid; flex: 1; min-width: 0; overflow-wrap: anywhere }
section > .muted { margin-top: 0.75rem }
section > .explanation { margin-block: 0 0.75rem }
