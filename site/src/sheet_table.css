/* A tablet has no room for the weights as well as the buttons, so it leaves out those columns. */
@media (max-width: 64rem) {
  .sheet :global(:is(th, td):is(:nth-child(3), :nth-child(4), :nth-child(5))) { display: none }
}

.finder { flex-wrap: nowrap }
