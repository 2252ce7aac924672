/* The padding keeps the blocks clear of the zoom buttons. */
svg { display: block; width: 100%; max-height: 80vh; padding-bottom: 2.25rem; overflow: visible; user-select: none }
path { fill: none }
.halo { fill: color-mix(in oklab, var(--tint) 26%, var(--ground)) }
.bridge { stroke: color-mix(in oklab, var(--tint) 26%, var(--ground)); stroke-width: 24 }
.bar { stroke: var(--tint); stroke-width: 7 }

.block, .vacant { cursor: pointer; outline: none }
.block rect { fill: var(--card); stroke: var(--tint); stroke-width: 2 }
.block.unsurveyed rect { stroke-dasharray: 6 4 }
.block text { fill: var(--foreground); font-weight: 600; text-anchor: middle }
.block:is(:hover, :focus-visible) rect { stroke: var(--foreground); stroke-width: 3 }
.block[aria-pressed=true] rect { fill: var(--foreground); stroke: var(--foreground) }
.block[aria-pressed=true] text { fill: var(--background) }

.route { stroke: var(--primary-text); stroke-width: 3; stroke-dasharray: 0.1 7; stroke-linecap: round; pointer-events: none }
.route-end { fill: var(--primary-text); pointer-events: none }
.tag { pointer-events: none }
.tag rect { fill: var(--primary) }
.tag text { fill: var(--primary-foreground); font-size: 12px; font-weight: 700; text-anchor: middle }

.vacant { stroke: var(--muted-foreground); stroke-width: 1.5 }
.vacant rect { fill: transparent; stroke-dasharray: 5 5 }
.vacant:is(:hover, :focus-visible) rect { fill: var(--card); stroke: var(--primary); stroke-width: 3 }

.cluster-name::before { content: ""; display: inline-block; width: 0.7em; height: 0.7em; margin-inline-end: 0.45em; border-radius: 50%; background: var(--tint); print-color-adjust: exact }
