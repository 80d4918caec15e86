.timing { display: flex; flex-wrap: wrap; align-items: center; gap: 0 0.5rem }
strong { font-family: var(--font-heading); font-size: 1rem }
.link, .status { font-size: 0.75rem }
.status { white-space: normal }
.risk { color: var(--stuck-text); font-size: 0.8rem; line-height: 1.35 }
.notice-end { color: var(--muted-foreground); font-size: 0.75rem }

label { display: flex; flex-flow: row wrap; align-items: center; justify-content: space-between; gap: 0 0.25rem; font-size: 0.75rem; font-weight: 400 }
select { width: 8.5rem; max-width: 100%; margin-inline-start: auto; min-height: 1.75rem; height: auto; padding-block: 0; padding-inline-start: 0.4rem; font-size: 0.75rem }
