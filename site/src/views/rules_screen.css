.rules { outline: none }
.rule-actions { display: inline-flex; gap: 0.25rem }
.offers { --gap: 0.375rem; margin-bottom: 1rem }
