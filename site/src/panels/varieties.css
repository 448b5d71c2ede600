.variety-table :global(table) { font-size: 0.85rem }
.variety-table :global(:is(th, td)) { padding: 0.3rem 0.25rem; overflow-wrap: normal }
.variety-table :global(th button) { gap: 0; margin-inline: 0; padding-inline: 0; font-size: 0.78rem }
.variety-table :global(th svg) { width: 0.7rem }

button.plain { display: flex; justify-content: start; align-items: center; gap: 0.4rem }

.name {
  max-width: 7rem;
  overflow: hidden;
  text-decoration: underline dotted var(--muted-foreground);
  text-overflow: ellipsis;
  text-underline-offset: 3px;
  white-space: nowrap;
}
