.field { --gap: 0.375rem }
.pair { --column-width: 9rem; --gap: 1rem }
