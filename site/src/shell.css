/* A manager's links need the whole bar on a tablet. */
@media (48rem <= width < 70rem) {
  .brand-name, .user-name { display: none }
}

@media (width >= 48rem) {
  nav .badge { color: var(--primary-foreground); background: var(--primary) }
}

/* On the narrowest, they also have to move closer together. */
@media (48rem < width < 52rem) {
  nav a { padding-inline: 0.25rem }
}
