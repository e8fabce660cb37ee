/* A tablet has no room for all of this as well as the buttons, so it leaves out the avatar and the
   whole share, and sets the rest closer. */
@media (48rem < width <= 64rem) {
  .sheet :global(:is(.person > :first-child, :is(th, td):nth-child(6))) { display: none }
  .sheet :global(:is(th, td):not(:first-child)) { padding-inline: 0.5rem }
}

/* A phone's cards leave out the figures that a learner doesn't have yet. */
@media (width <= 48rem) {
  .sheet :global(td:has(.missing)) { display: none }
}

.finder { flex-wrap: nowrap }
