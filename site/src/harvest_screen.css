.tiles input { flex: none; width: 4.5rem; font-weight: 600; text-align: center }
.tiles input::placeholder { font-weight: 400 }
.next-step { margin-top: 1.25rem }
