form {
  display: grid;
  grid-template-columns: minmax(0, 1fr) auto;
  gap: 0.5rem;
  margin-top: 1.25rem;
  padding-top: 0.75rem;
  border-top: 1px solid var(--rule);
}

h3 { grid-column: 1 / -1 }

/* An amendment's button is longer, and would leave no room for the name. */
@media (max-width: 26rem) {
  .roomy { grid-template-columns: minmax(0, 1fr) }
}
