/* A tablet has no room for every column as well as the buttons, so it leaves out the whole share. */
@media (max-width: 64rem) {
  .sheet :global(:is(th, td):nth-child(6)) { display: none }
}

/* A phone's cards leave out the figures that a learner doesn't have yet. */
@media (width < 48rem) {
  .sheet :global(td:has(.missing)) { display: none }
}

.finder { flex-wrap: nowrap }
