.kicker { font-size: 0.875rem; font-weight: 600 }
.verdict h2 { font-size: 2rem; line-height: 1.15 }
.reason { min-height: 2.8em; margin-top: 0.25rem; color: var(--foreground); font-size: 0.875rem; line-height: 1.4 }

.limit { display: flex; align-items: center; justify-content: space-between; gap: 1rem }
.limit input { width: 8rem; font-variant-numeric: tabular-nums; text-align: end }
