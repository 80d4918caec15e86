.lane {
  display: flex;
  flex-direction: column;
  border-top: 3px solid var(--unaffected);
  border-radius: var(--radius);
  background: var(--well);
}

.lane-announced { border-top-color: light-dark(#dc9f28, #c99a3c) }
.lane-off { border-top-color: var(--foreground) }
.over-limit { border-top-color: var(--stuck) }
.over-limit .lane-total { color: var(--stuck-text) }

header { padding: 0.6rem 0.75rem 0 }
h2 { font-size: 1.15rem }

/* These keep to one line, or the cards would shift under the pointer during a drag. */
header p { overflow: hidden; white-space: nowrap; text-overflow: ellipsis }
.lane-total { font-size: 0.875rem }
.lane-split { color: var(--muted-foreground); font-size: 0.75rem }

.cards { flex: 1; align-content: start; gap: 0.5rem; min-height: 5.5rem; padding: 0.5rem }

.cards > :global(li) {
  align-items: start;
  gap: 0;
  padding: 0.5rem 0.6rem 0.5rem 0.1rem;
  border: 1px solid var(--border);
  border-radius: calc(var(--radius) - 2px);
  background: var(--panel);
}

.cards:not(:has(:global(li)))::before {
  content: "Drag a feature here";
  padding: 1.5rem 0.5rem;
  border: 1px dashed var(--input);
  border-radius: var(--radius);
  color: var(--muted-foreground);
  font-size: 0.8rem;
  text-align: center;
}
