.screen {
  display: grid;
  grid-template: auto 1fr / minmax(0, 1fr) clamp(22rem, 32%, 28rem);
  gap: 0.75rem;
}

.lanes { display: grid; grid-template-columns: repeat(3, minmax(0, 1fr)); gap: 0.75rem }

.outlook {
  position: sticky;
  top: 0.75rem;
  display: grid;
  grid-area: 1 / 2 / span 2;
  align-self: start;
  gap: 0.75rem;
  padding-top: 0.75rem;
}

.outlook > :global(header) { display: block; margin: 0 }

@media (max-width: 70rem) {
  .screen { grid-template: none / minmax(0, 1fr) }
  .outlook { position: static; grid-area: auto }
}

@media (max-width: 44rem) {
  .lanes { grid-template-columns: minmax(0, 1fr) }
}
