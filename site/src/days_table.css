/* A tablet sets the columns closer, so that each day's result is still in sight. */
@media (48rem < width <= 64rem) {
  .days :global(:is(th, td):not(:first-child)) { padding-inline: 0.375rem }
}
