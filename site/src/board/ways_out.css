h3 { font-size: 0.875rem }
ul { margin: 0.25rem 0 0; padding: 0 }

li {
  display: flex;
  align-items: center;
  justify-content: space-between;
  gap: 0.75rem;
  padding-block: 0.5rem;
  border-top: 1px solid var(--border);
  font-size: 0.825rem;
  line-height: 1.4;
}

p { min-width: 0; overflow-wrap: anywhere }
button { flex: none }
