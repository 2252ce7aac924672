.cover { margin-bottom: 1.5rem; display: flex; flex-wrap: wrap; gap: 0.75rem 1.5rem; align-items: center; justify-content: space-between; padding: 1.25rem 1.5rem; border-radius: calc(var(--radius) * 1.5); background: color-mix(in oklab, var(--waiting) 16%, var(--card)) }
.cover.complete { background: color-mix(in oklab, var(--safe) 16%, var(--card)) }
.cover h2 { margin: 0; font-size: 1.35rem }

.figures { display: flex; flex-wrap: wrap; gap: 0.35rem }
.figures span { display: grid; place-items: center; width: 2.4rem; height: 2.4rem; border: 2px dashed var(--muted-foreground); border-radius: 50%; color: var(--muted-foreground); print-color-adjust: exact }
.figures .asked { border: 2px solid var(--waiting); color: var(--foreground) }
.figures .safe { border: 0; background: var(--safe); color: white }

.cards { margin: 0; padding: 0; list-style: none }
