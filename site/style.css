@import "stet/look";

/* A calm sea blue, so that red and amber are left for what needs attention. */
@palette { color: #11667d; gray: warm }

/* Most people will read this on a phone, outdoors. */
:root { --font-size: 1rem; --radius: 0.6rem }

.brand { white-space: nowrap }
.shell > header > .button { padding-inline: 0.4rem }
.slim { max-width: 36rem }
.pair { --column-width: 12rem; --gap: 1rem }
.list small { white-space: normal }

.sign-in { width: 100%; max-width: 24rem; margin-inline: auto }
.signed-out { visibility: hidden }
.sign-in-again { width: 26rem; border: 0; background: none; box-shadow: none }
.sign-in-again[open] { display: grid; gap: 1rem }
.sign-in-again > .row { order: -1 }
.sign-in-again::backdrop { background: var(--background) }
fieldset[name=code] { display: contents }

/* A warden's links leave no room for the rest of the bar on a tablet. */
@media screen and (48rem < width < 68rem) {
  .shell > header:has(nav > :nth-child(3)) .brand span { display: none }
}
@media screen and (48rem < width < 56rem) { .shell > header nav svg { display: none } }

/* The map. No cluster is red, since that's the colour of a fire. */
:root { --ground: light-dark(#f3eee4, #24211c) }
.sketch { overflow: hidden; border: 1px solid var(--border); border-radius: var(--radius); background: var(--ground) }
.burning { --tint: var(--fire) }
.tint-0 { --tint: #23899c }
.tint-1 { --tint: #b98a1b }
.tint-2 { --tint: #8363c4 }
.tint-3 { --tint: #4f9345 }
.tint-4 { --tint: #c2609c }
.tint-5 { --tint: #4676d0 }
.tint-6 { --tint: #96704f }
.tint-7 { --tint: #6d7f8c }

/* A map or another wide part, with a panel beside it. */
.with-panel { display: grid; grid-template-columns: minmax(0, 1fr); gap: 1.5rem; align-items: start }
@media screen and (min-width: 60rem) { .with-panel { grid-template-columns: minmax(0, 1fr) 22rem } }

.contact { display: grid; gap: 0.35rem; margin: 0; padding: 0; list-style: none; overflow-wrap: anywhere }
.contact li { display: flex; gap: 0.6rem; margin: 0 }
.contact svg { flex: none; margin-top: 0.2em; color: var(--muted-foreground) }

@media print { .no-print, .sketch button { display: none } }

:root { --safe: #2b8256; --waiting: #d99a20; --fire: #cc3d25 }
.arrangement { --gap: 0.75rem; break-inside: avoid }
.plan .alert { max-width: none }
.arrangement.unsafe { border-color: var(--fire) }
.give-back { --gap: 0.5rem; flex-wrap: nowrap }
.give-back select { width: auto }
.give-back button { align-self: center }
.plan { --gap: 2.25rem }
.plan > * { --gap: 1rem }

.badge + .badge { margin-inline-start: 0.25rem }
.readiness progress { display: block; width: 100%; margin-block: 0.4rem }
.readiness small.danger { color: var(--destructive) }

/* The time of a visit's news wraps, or it would push the row's button out of the table. */
td time { display: block; white-space: normal; text-wrap: balance }
