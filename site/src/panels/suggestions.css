.swap { display: grid; flex: 1; gap: 3px }
.swap-end { display: flex; flex-wrap: wrap; align-items: center; gap: 0 0.4rem }
small { color: var(--muted-foreground); font-size: 0.9em; white-space: nowrap }
.gains { margin: 0; color: var(--swap); font-size: 0.92em }
