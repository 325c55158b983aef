@import "stet/look";

@palette { color: #0b7596 }

:root {
  --radius: 0.8rem;
  --font-size: 1rem;
  --font-heading: ui-rounded, "Hiragino Maru Gothic ProN", Quicksand, "Arial Rounded MT Bold", var(--font-sans);
  --background: light-dark(#fdf9f0, #0e1a21);
  --water: #45b4dc;
  --sand: #e6cd9c;
}

h1, h2, h3 { font-weight: 700 }
.shell > main.flow:not(.narrow) { max-width: 82rem }

.sign-in { width: 100%; max-width: 24rem; margin-inline: auto }
.signed-out { visibility: hidden }
.sign-in-again { width: 26rem; border: 0; background: none; box-shadow: none }
.sign-in-again[open] { display: grid; gap: 1rem }
.sign-in-again > .row { order: -1 }
.sign-in-again::backdrop { background: var(--background) }
fieldset[name=code] { display: contents }
