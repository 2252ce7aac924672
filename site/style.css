@import "stet/look";

/* A calm sea blue, so that red and amber are left for what needs attention. */
@palette { color: #11667d; gray: warm }

/* Most people will read this on a phone, outdoors. */
:root { --font-size: 1rem; --radius: 0.6rem }

.slim { max-width: 34rem }

.sign-in { width: 100%; max-width: 24rem; margin-inline: auto }
.signed-out { visibility: hidden }
.sign-in-again { width: 26rem; border: 0; background: none; box-shadow: none }
.sign-in-again[open] { display: grid; gap: 1rem }
.sign-in-again > .row { order: -1 }
.sign-in-again::backdrop { background: var(--background) }
fieldset[name=code] { display: contents }
