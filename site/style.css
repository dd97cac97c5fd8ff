@import "stet/look";

/* The build works out the page's colors from this one, which is the blue of cooling water. */
@palette { color: #1d5f8f; gray: cool }

:root { --radius: 0.5rem; --over: light-dark(#cf2238, #ff6b7a) }

/* The frames */
.me { color: inherit; text-decoration: none; line-height: 1.2 }
.me small { display: block; text-transform: capitalize }
.short-form { max-width: 26rem }
.fields { display: grid; grid-template-columns: repeat(auto-fit, minmax(7rem, 1fr)); gap: 1rem; align-items: start }
@media (min-width: 45rem) { .fields > button { margin-block-start: 1.6rem } }
nav + section { margin-block-start: 0; border-block-start: 0 }
.entrance { max-width: 28rem; padding-block-start: 10vh }
.masthead { display: grid; justify-items: center; gap: 0.25rem; text-align: center }
.masthead svg { width: 3rem; height: 3rem; color: var(--primary-text) }
.masthead strong { font-size: 1.5rem }

/* Each standing has a shape as well as a color, wherever it's drawn. */
.is-plug_now { --mark: light-dark(#e08600, #f5a524) }
.is-left_over { --mark: var(--over) }
.is-borderline { --mark: light-dark(#a39200, #e3d34a) }
.is-approved { --mark: light-dark(#2b7fd0, #62aef5) }
.is-plugged { --mark: light-dark(#2f3b47, #d3dbe3) }
.is-unknown { --mark: light-dark(#8250c8, #bb98f5) }
.is-can_wait { --mark: light-dark(#62b08a, #4c9c76) }
.is-not_judged { --mark: light-dark(#7c8a98, #8794a1) }
.standing { display: inline-flex; align-items: center; gap: 0.45em; white-space: nowrap }
.mark { flex: none; width: 0.7em; height: 0.7em; border-radius: 50%; background: var(--mark); print-color-adjust: exact }
.mark.is-plug_now { border-radius: 0; clip-path: polygon(50% 0, 100% 100%, 0 100%); scale: 1.2 }
.mark.is-left_over { border-radius: 0; rotate: 45deg; scale: 0.9 }
.mark.is-borderline { border-radius: 0; clip-path: polygon(0 0, 100% 0, 50% 100%); scale: 1.1 }
.mark.is-approved, .mark.is-plugged { border-radius: 15% }
.mark.is-unknown { background: none; border: 0.17em solid var(--mark) }

@media screen { .long-list { max-height: 70vh } }
.long-list table { table-layout: auto }  /* Equal columns would cut the longer headings short. */
@media print { .shell header button { display: none } }
@media print { .long-list th, .long-list th * { white-space: normal } }  /* Or the last columns run off the paper. */

/* Signing in */
.sign-in { width: 100%; max-width: 24rem; margin-inline: auto }
.signed-out { visibility: hidden }
.sign-in-again { width: 26rem; border: 0; background: none; box-shadow: none }
.sign-in-again[open] { display: grid; gap: 1rem }
.sign-in-again > .row { order: -1 }
.sign-in-again::backdrop { background: var(--background) }
fieldset[name=code], fieldset[name=station_id] { display: contents }
