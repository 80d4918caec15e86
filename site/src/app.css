.app { max-width: 90rem; margin-inline: auto; padding: 0 clamp(0.75rem, 2vw, 1.5rem) 3rem }

.top { display: flex; flex-wrap: wrap; align-items: center; gap: 0.25rem 1.5rem; padding-block: 0.75rem }
h1 { display: flex; align-items: center; gap: 0.5rem; font-size: 1.2rem }
h1 :global(svg) { color: var(--stuck) }
.tools { display: flex; gap: 0.25rem; margin-inline-start: auto }
.sections { margin: 0; border: 0; box-shadow: none }
.section { margin: 0; padding: 0 }
.alert { margin-bottom: 1rem }

@media (max-width: 48rem) {
  .top { column-gap: 0.5rem }
  h1 { flex: 1 1 0; font-size: 1.05rem; line-height: 1.15 }
  .sections { order: 1; width: 100% }
}
