.crowd { padding-block: 0.75rem 0.5rem }
dl { display: grid; grid-template-columns: repeat(3, minmax(0, 1fr)); gap: 0.75rem; margin-bottom: 0.5rem }
dt { font-size: 0.875rem; font-weight: 600 }

.figure {
  font-size: clamp(1.2rem, 5.5vw, 2rem);
  font-weight: 650;
  font-variant-numeric: tabular-nums;
  letter-spacing: -0.02em;
  line-height: 1.15;
}

.gloss, .scale { color: var(--muted-foreground); font-size: 0.75rem }
.scale { text-align: end }

svg { display: block; width: 100% }
.nobody { display: none }
rect { fill: var(--unaffected); transition: fill 250ms }
.phone-can-update { fill: var(--can-update) }
.phone-stuck { fill: var(--stuck) }

@media (prefers-reduced-motion: reduce) {
  rect { transition: none }
}
