.chart-label { color: var(--foreground); font-size: 0.825rem; font-weight: 600 }

svg { display: block; width: 100%; max-width: 40rem; margin-inline: auto; touch-action: pan-y }
text { fill: var(--muted-foreground); font-size: 10.5px }
.flag-label { fill: var(--foreground); font-weight: 600 }

.rule { stroke: var(--border) }
.tick { stroke: var(--muted-foreground) }
.cursor { fill: var(--foreground); opacity: 0.08 }
.limit-line { stroke: var(--foreground); stroke-dasharray: 4 3 }
.flag { stroke: var(--foreground); stroke-width: 1.25 }

.waiting-part { fill: var(--can-update) }
.stuck-part { fill: var(--stuck) }
.past { opacity: 0.3 }

@media (prefers-reduced-motion: no-preference) {
  .bar rect { transition: y 250ms, height 250ms }
}

figcaption { display: flex; flex-wrap: wrap; gap: 0 1rem; color: var(--foreground); font-size: 0.8rem }
figcaption strong { flex-basis: 100% }
.key::before { content: ""; display: inline-block; width: 0.65em; height: 0.65em; margin-inline-end: 0.35em }
.limit-key::before { width: 1.3em; height: 0; border-top: 1px dashed; vertical-align: middle }
.key.can-update::before { background: var(--can-update) }
.key.stuck::before { background: var(--stuck) }
