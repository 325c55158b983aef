form { max-width: none }

.save-bar {
  position: sticky; bottom: 0; align-items: center; justify-content: end; padding-block: 0.75rem;
  border-top: 1px solid var(--border); background: var(--background);
}

/* On a phone, the nav has the foot of the window. */
@media (max-width: 48rem) {
  .save-bar { position: static }
}
