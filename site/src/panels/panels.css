.panels { display: flex; flex-direction: column; min-height: 0 }
.panels :global([role="tablist"]) { flex: none }

.panels :global([role="tabpanel"]) {
  display: grid;
  grid-auto-rows: max-content;
  grid-template-columns: minmax(0, 1fr);
  gap: 0.7rem;
  margin: 0 -4px;
  padding: 0.7rem 4px 4px;
  overflow: auto;
  overflow-wrap: anywhere;
  scrollbar-width: thin;
}
