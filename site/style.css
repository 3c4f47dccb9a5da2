@import "stet/look";

/* The build works out the page's colors from this one, the blue of a fjord. */
@palette { color: #14568c; gray: cool }

/* The frame */
.signed-in-as { flex-wrap: nowrap; justify-content: space-between }
.signed-in-as a { display: flex; align-items: center; gap: 0.5rem; min-width: 0; color: inherit; text-decoration: none }

/* Signing in */
.sign-in { width: 100%; max-width: 24rem; margin-inline: auto }
.signed-out { visibility: hidden }
.sign-in-again { width: 26rem; border: 0; background: none; box-shadow: none }
.sign-in-again[open] { display: grid; gap: 1rem }
.sign-in-again > .row { order: -1 }
.sign-in-again::backdrop { background: var(--background) }
fieldset[name=code] { display: contents }
