.brand { white-space: nowrap }
.user-name { max-width: 11rem; overflow: hidden; text-overflow: ellipsis }

/* A tablet has the links in the top bar, which leaves no room for the app's name. */
@media (48rem <= width < 64rem) {
  .app-name { display: none }
}
