.limit { display: flex; flex-basis: 100%; flex-wrap: wrap; align-items: center; column-gap: clamp(0.5rem, 2.5vw, 1.5rem) }
.limit label { display: flex; align-items: center; gap: 0.3rem; min-height: 2.75rem; font-size: 0.85rem; font-weight: 400 }
.limit input[inputmode] { width: 3.4rem; padding-inline: 0; font-size: 1rem; text-align: center }
.limit input[type=checkbox] { margin: 0 }
.limit .field-error { flex-basis: 100%; margin-bottom: 0.25rem }
