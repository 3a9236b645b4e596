.pictures { display: flex; flex-flow: row wrap; gap: 0.25rem }
.pictures label { position: relative; display: flex; align-items: center; justify-content: center; width: 2.4rem; height: 2.4rem; border-radius: 50%; font-size: 1.4rem; cursor: pointer }
.pictures label:hover { background: var(--muted) }
.pictures label:has(:checked) { background: var(--leaf-wash); box-shadow: inset 0 0 0 2px var(--primary) }
.pictures label:has(:focus-visible) { outline: 2px solid var(--ring); outline-offset: 1px }
