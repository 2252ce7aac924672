.welcome { display: grid; grid-template-columns: repeat(auto-fit, minmax(min(100%, 20rem), 1fr)); gap: 2rem 4rem; align-items: center; align-content: center; max-width: 62rem; min-height: 100dvh; margin-inline: auto; padding: 2rem 1.25rem }
h1 { font-size: clamp(2rem, 5vw, 3rem); line-height: 1.1 }
p { font-size: 1.1rem; color: var(--muted-foreground) }

.street { width: 100%; margin-top: 1rem }
.road { fill: var(--border) }
.lane { stroke: var(--background); stroke-width: 2; stroke-dasharray: 6 5 }
.wall { stroke: var(--background); stroke-width: 1.5 }
.near .wall { fill: #d9774a }
.far .wall { fill: #3f9c94 }
.roof { stroke: var(--foreground); stroke-width: 3.5; stroke-linecap: round }
.door { fill: #0006 }
.window { fill: #ffe9a8 }
.way, .way-head { fill: none; stroke: var(--primary-text); stroke-width: 3; stroke-linecap: round; stroke-linejoin: round }
.way { stroke-dasharray: 1 8 }
