@import "stet/look";

@palette { color: #0b7596 }

:root {
  --radius: 0.8rem;
  --font-size: 1rem;
  --font-heading: ui-rounded, "Hiragino Maru Gothic ProN", Quicksand, "Arial Rounded MT Bold", var(--font-sans);
  --background: light-dark(#fdf9f0, #0e1a21);
  --card: light-dark(#fff, #14232c);
  --water: #45b4dc;
  --sand: #e6cd9c;
}

:where(:not(.flow)) > p { margin-block: 0 }
h1, h2, h3 { font-weight: 700 }
h1, h2, h3, p { overflow-wrap: anywhere }
.own-name { max-width: 10rem; overflow: hidden; text-overflow: ellipsis }
.shell > main.flow { padding-top: 1.25rem }

/* The page scrolls to a new error, which mustn't end up behind a phone's nav. */
.form-error { scroll-margin-bottom: 6rem }

/* Each stretch has a color that white letters can be read on. */
.stretch-0 { --stretch: #c8432b }
.stretch-1 { --stretch: #7a4bc2 }
.stretch-2 { --stretch: #2a7d3f }
.stretch-3 { --stretch: #b8327c }
.stretch-4 { --stretch: #996200 }
.stretch-5 { --stretch: #2f5fc4 }
.stretch-6 { --stretch: #0a7a72 }
.stretch-7 { --stretch: #6b5b4d }

.sign-in { width: 100%; max-width: 24rem; margin-inline: auto }
.signed-out { visibility: hidden }
.sign-in-again { width: 26rem; border: 0; background: none; box-shadow: none }
.sign-in-again[open] { display: grid; gap: 1rem }
.sign-in-again > .row { order: -1 }
.sign-in-again::backdrop { background: var(--background) }
