.basis { display: grid; gap: 0.35rem; padding-top: 0.75rem; border-top: 1px solid var(--border); font-size: 0.825rem }
div { display: flex; align-items: baseline; justify-content: space-between; gap: 1rem }
dt, button { font-size: inherit }
.caveat { color: var(--muted-foreground); font-size: 0.825rem; line-height: 1.4 }

.exposed-note { padding: 0.5rem 0.75rem; border: 1px dashed var(--stuck); border-radius: var(--radius); font-size: 0.825rem; line-height: 1.4 }
