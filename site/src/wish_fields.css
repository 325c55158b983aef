.wish-fields {
  display: grid; grid-template-columns: minmax(0, 20rem) minmax(0, 12rem) 6rem; align-items: start; gap: 0.75rem;
  padding-top: 0.75rem; border-top: 1px solid var(--border);
}

/* This is level with the fields, and not with their labels. */
output { margin-top: 2.1rem; font-weight: 600; white-space: nowrap }

@media (max-width: 48rem) {
  .wish-fields { grid-template-columns: minmax(0, 1fr) 6rem }
  .wish-fields > label { grid-column: 1 / -1 }
}
