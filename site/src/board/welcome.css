.welcome { display: flex; align-items: center; gap: 0.5rem; margin: -0.25rem 0 0.5rem; font-size: 0.875rem }
.welcome .link { font-size: inherit }
.welcome .icon { flex: none }

.checklist { margin-bottom: 0.75rem }
ol { display: flex; flex-wrap: wrap; gap: 0.5rem; margin: 0.5rem 0 0; padding: 0; list-style: none }
li { margin: 0 }
.done button { color: var(--muted-foreground) }
