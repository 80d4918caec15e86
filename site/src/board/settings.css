.setting { display: flex; align-items: center; justify-content: space-between; gap: 1rem }
.setting :global(input) { width: 8rem; font-variant-numeric: tabular-nums; text-align: end }
