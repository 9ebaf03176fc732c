.rules { outline: none }
.offers { --gap: 0.375rem; margin-bottom: 1rem }
