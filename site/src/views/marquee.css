.row { gap: 0.25rem; }

/* On a phone these buttons keep their words for a screen reader, and show only their icons. */
@media (width < 30rem) {
  .ghost { gap: 0; padding-inline: 0.55rem; }
  .ghost span { width: 0; overflow: hidden; }
}

@media (height < 38rem) and (orientation: landscape) {
  .beside .ghost { gap: 0; }
  .beside .ghost span { width: 0; overflow: hidden; }
}
