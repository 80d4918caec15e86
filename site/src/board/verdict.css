.kicker { font-size: 0.875rem; font-weight: 600 }
.verdict h2 { font-size: 2rem; line-height: 1.15 }
.reason { min-height: 2.8em; margin-top: 0.25rem; color: var(--foreground); font-size: 0.875rem; line-height: 1.4; overflow-wrap: anywhere }

.pinned {
  position: sticky;
  top: 0;
  z-index: 5;
  display: flex;
  align-items: baseline;
  justify-content: space-between;
  margin-bottom: 0.75rem;
  padding: 0.5rem 1.25rem;
  border: 1px solid var(--border);
  border-radius: var(--radius);
  background: var(--panel);
  font-size: 0.8rem;
  white-space: nowrap;
}

.pinned strong { font-family: var(--font-heading); font-size: 1.1rem }

@media (width > 70rem) {
  .pinned { display: none }
}
