footer { display: flex; flex-wrap: wrap; align-items: start; justify-content: space-between; gap: 1rem; margin-top: 0.75rem }
select { width: 14rem }
.alert { margin-top: 0.75rem }

.beyond:not(.stuck) { color: var(--muted-foreground) }
.count.stuck { font-weight: 650; text-decoration: underline wavy }
