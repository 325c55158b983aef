.game { position: relative; display: block; min-width: 0; padding: 0; overflow: hidden }
.controls { display: flex; flex-wrap: wrap-reverse; align-items: center; gap: 0.75rem 2rem; padding: 0.9rem 1.25rem }
.controls > :global(.tide-clock) { flex: 1 1 34rem }

.bucket { display: grid; gap: 0.3rem; max-width: 19rem; font-size: 0.9rem; font-weight: 600 }
.bucket div { display: flex; flex-wrap: wrap; gap: 3px }
.bucket i { width: 1.7rem; height: 1.2rem; border: 2px solid #3f4752; border-radius: 7px; background: #838d99 }
.bucket .out { border: 2px dashed var(--input); background: none }

.below { display: flex; flex-wrap: wrap; align-items: start; gap: 2rem; margin-top: 1.75rem }
.findings { flex: 3 1 40rem; min-width: 0 }
aside { flex: 1 1 20rem; min-width: 0 }

.how-to-play { display: grid; gap: 0.75rem; margin: 0; padding-inline-start: 1.4rem }
.how-to-play ::marker { color: var(--primary-text); font-weight: 700 }
