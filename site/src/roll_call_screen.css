.stats { grid-template-columns: 1fr 1fr }

.roll { margin-bottom: 0; padding: 0; list-style: none }
.roll > li { display: grid; grid-template-columns: repeat(auto-fit, minmax(min(100%, 17rem), 1fr)); gap: 0.75rem 2rem; padding-block: 0.9rem; border-top: 1px solid var(--border); break-inside: avoid }
.roll > li:first-child { border-top: 0 }
h3, .host { margin: 0 0 0.35rem; font-weight: 600 }
.where { --gap: 0.6rem }
.shortfall { color: var(--destructive); font-weight: 600 }

/* A box to tick once the household is accounted for. */
@media print { h3::before { content: ""; display: inline-block; width: 0.9em; height: 0.9em; margin-inline-end: 0.5em; border: 1.5px solid } }
