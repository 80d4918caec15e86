.cohorts { grid-column: 1 / -1 }
.retired { color: var(--muted-foreground); font-size: 0.8rem; white-space: normal }

.cohort { display: grid; padding: 0.2rem 0.5rem; border-radius: 0.35rem; line-height: 1.25; text-align: end }
.cohort b { font-weight: 400 }
.cohort small { color: inherit; font-size: 0.72rem }
.cohort:is(.can-update, .stuck) b { font-weight: 650 }
.cohort.can-update { background: color-mix(in srgb, var(--can-update) 12%, transparent) }
.cohort.stuck { background: color-mix(in srgb, var(--stuck) 15%, transparent) }
