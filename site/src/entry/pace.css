.screen { display: grid; grid-template-columns: minmax(0, 3fr) minmax(0, 2fr); gap: 0.75rem }
.pace, .alert { margin-top: 0.75rem }
.pace strong { display: block; font-size: 1.5rem }
label :global(input) { width: 8rem }

@media (max-width: 60rem) {
  .screen { grid-template-columns: minmax(0, 1fr) }
}
