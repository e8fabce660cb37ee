.recent { display: inline-flex; gap: 2px; vertical-align: middle }
.recent > .badge { z-index: 1; justify-content: center; width: 1.3rem; height: 1.5rem; padding: 0 }

/* A tablet leaves out the rung and the week's weight, so that no figure is cut off. */
@media (48rem <= width < 64rem) {
  .learners :global(:is(th, td):is(:nth-child(2), :nth-child(4))) { display: none }
}
