.marking { flex-basis: 100%; min-height: 3rem }

@media print { .marking { display: none } }
