.cohorts { margin-top: 0.75rem }
.retired { display: block; color: var(--muted-foreground); font-size: 0.8rem; white-space: normal; overflow-wrap: anywhere }

.cohort { display: grid; margin-inline: -0.5rem; padding: 0.2rem 0.5rem; border-radius: 0.35rem; line-height: 1.25; text-align: end }
.cohort b { font-weight: 400 }
.cohort small { color: inherit; font-size: 0.72rem }
.cohort:is(.can-update, .exposed, .stuck) b { font-weight: 650 }
.cohort.can-update { background: color-mix(in srgb, var(--can-update) 12%, transparent) }
.cohort.stuck { background: color-mix(in srgb, var(--stuck) 15%, transparent) }
.cohort.exposed { color: var(--stuck-text); outline: 1px dashed var(--stuck); outline-offset: -1px; white-space: normal }
