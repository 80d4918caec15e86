.screen { display: grid; gap: 1rem }
.lanes { display: grid; grid-template-columns: repeat(3, minmax(0, 1fr)); gap: 0.75rem }

@media (max-width: 44rem) {
  .lanes { grid-template-columns: minmax(0, 1fr) }
}
