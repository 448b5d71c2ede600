header { display: flex; flex-wrap: wrap; align-items: center; gap: 0.3rem 0.6rem; padding: 0.7rem 1rem 0 }
img { width: 2.5rem }
hgroup { display: block; flex: 1; min-width: 0 }
hgroup > * { margin: 0; overflow: hidden; text-overflow: ellipsis; white-space: nowrap }
hgroup p { font-size: 0.7rem; letter-spacing: 0.06em; text-transform: uppercase }
h1 { font-size: 1.5rem; line-height: 1.2 }
.buttons { display: flex; gap: 2px }
.alert { margin: 0.7rem 1rem 0 }

.welcome { margin: 0 1rem 0 0; font-size: 0.85rem; color: var(--muted-foreground) }

/* On a line of its own it keeps its room, or the map would slide up between two quick clicks. */
.spent { visibility: hidden }

@media (max-width: 1099px) { .welcome { order: 1; width: 100% } }
@media (min-width: 1100px) { .spent { display: none } }
