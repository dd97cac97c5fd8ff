@import "stet/look";

/* The build works out the page's colors from this one, which is the blue of cooling water. */
@palette { color: #1d5f8f; gray: cool }

:root { --radius: 0.5rem }

/* The frames */
.me { color: inherit; text-decoration: none; line-height: 1.2 }
.me small { display: block; text-transform: capitalize }
.short-form { max-width: 26rem }
.fields { display: grid; grid-template-columns: repeat(auto-fit, minmax(7rem, 1fr)); gap: 1rem; align-items: start }
.fields > button { margin-block-start: 1.6rem }
.entrance { max-width: 28rem; padding-block-start: 10vh }
.masthead { display: grid; justify-items: center; gap: 0.25rem; text-align: center }
.masthead svg { width: 3rem; height: 3rem; color: var(--primary-text) }
.masthead strong { font-size: 1.5rem }

/* Signing in */
.sign-in { width: 100%; max-width: 24rem; margin-inline: auto }
.signed-out { visibility: hidden }
.sign-in-again { width: 26rem; border: 0; background: none; box-shadow: none }
.sign-in-again[open] { display: grid; gap: 1rem }
.sign-in-again > .row { order: -1 }
.sign-in-again::backdrop { background: var(--background) }
fieldset[name=code], fieldset[name=station_id] { display: contents }
