@import "stet/look";

/* The build works out the page's colors from this one. `stet doc PAGE-PARTS.look` has the other settings, and the classes. */
@palette { color: #4653c4 }

:root { --moonlight: light-dark(#c98a04, #f6cf65) }

.sign-in { width: 100%; max-width: 24rem; margin-inline: auto }
.signed-out { visibility: hidden }
.sign-in-again { width: 26rem; border: 0; background: none; box-shadow: none }
.sign-in-again[open] { display: grid; gap: 1rem }
.sign-in-again > .row { order: -1 }
.sign-in-again::backdrop { background: var(--background) }
fieldset[name=code] { display: contents }

.account { height: auto; padding-block: 0.25rem; text-align: start; line-height: 1.2 }
.account small { display: block; color: var(--muted-foreground); font-weight: 400 }
.code { white-space: nowrap; font-weight: 400 }

/* Text that someone has typed keeps its line breaks. */
.written { white-space: pre-wrap; overflow-wrap: anywhere }

form p { margin-block: 0 }
legend { font-size: 1.0625rem; font-weight: 600 }
