.legend {
  display: flex;
  flex-wrap: wrap;
  gap: 0.25rem 1rem;
  margin: 0;
  padding: 0;
  font-size: 0.8rem;
  color: var(--muted-foreground);
}

.legend li { display: flex; align-items: center; gap: 0.4rem; margin: 0 }
.legend svg { width: 1.5rem; border-radius: 4px; background: var(--grass) }
