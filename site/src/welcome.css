/* The page is the picture's sky. */
.welcome { display: flex; flex-direction: column; justify-content: space-between; min-height: 100dvh; padding: 0; overflow: hidden; background: #d5f0fb; color: #10394a }
.intro {
  position: relative; display: flex; flex-wrap: wrap; align-items: start; gap: 2rem;
  width: 100%; max-width: 70rem; margin-inline: auto; padding: 7vh 1.25rem 0;
}
.pitch { flex: 1 1 20rem; font-size: 1.3rem }
h1 { font-size: clamp(2.4rem, 6vw, 4.5rem); line-height: 1.05 }
.button { min-height: 3rem; padding-inline: 1.5rem; background: #ffd24d; color: #473400; font-weight: 700 }
.backdrop { min-width: 44rem }

@media (min-width: 64rem) {
  .backdrop { margin-top: -9rem }
}
