.feature { display: grid; flex: 1; gap: 0.2rem; min-width: 0 }
h3 { font-size: 0.925rem; overflow-wrap: anywhere }
.users { color: var(--muted-foreground); font-size: 0.75rem }
.effect { font-size: 0.8rem; line-height: 1.35 }
.danger-to-others { font-weight: 600; overflow-wrap: anywhere }
b { font-weight: 600 }

footer { display: flex; flex-wrap: wrap; align-items: center; gap: 0.25rem }
button { padding-inline: 0.35rem; gap: 0.25rem }
.forward { margin-inline-start: auto }
