.my-basket { row-gap: 1rem; background: var(--straw-wash) }
.my-basket h2 { font-size: 1.5rem }
.my-basket .tiles { --tile-width: 18rem; flex-basis: 100% }
.my-basket > p { flex-basis: 100%; overflow-wrap: anywhere }

/* On paper, this screen is the list to pack from. */
@media print { .screen-only { display: none } }
