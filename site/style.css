@import "stet/look";

/* The build works out the page's colors from this one. `stet doc PAGE-PARTS.look` has the other settings, and the classes. */
@palette { color: #4653c4 }

:root { --moonlight: light-dark(#c98a04, #f6cf65) }

.sign-in { width: 100%; max-width: 24rem; margin-inline: auto }
.signed-out { visibility: hidden }
.sign-in-again { width: 26rem; border: 0; background: none; box-shadow: none }
.sign-in-again[open] { display: grid; gap: 1rem }
.sign-in-again > .row { order: -1 }
.sign-in-again::backdrop { background: var(--background) }
fieldset[name=code] { display: contents }

.account { height: auto; padding-block: 0.25rem; text-align: start; line-height: 1.2 }
.account small { display: block; color: var(--muted-foreground); font-weight: 400 }
.code { white-space: nowrap; font-weight: 400 }

/* Text that someone has typed keeps its line breaks. */
.written { white-space: pre-wrap; overflow-wrap: anywhere }

/* These may quote a fault's title, and what follows that has to stay in sight. */
dialog h2, .form-error, [role="option"] { white-space: normal; overflow-wrap: anywhere }

form p { margin-block: 0 }
legend { font-size: 1.0625rem; font-weight: 600 }

.sky {
  border-radius: calc(var(--radius) * 2);
  background:
    url(./sky.svg) 75% bottom / 1200px auto no-repeat,
    linear-gradient(172deg, #070b22 10%, #1d2463 70%, #533a78);
  color: #f2f3ff;
}

.sky p { color: #c3c8f5 }

.welcome { display: flex; flex-wrap: wrap; gap: 1.5rem; max-width: 56rem; margin: 12vh auto 0; padding: 1rem }
.welcome .sky { flex: 1 1 18rem; padding: 2rem 2rem 9rem }
.welcome .sky h1 { margin-top: 0 }
