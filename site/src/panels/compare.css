.pair { display: grid; grid-template-columns: 1fr auto 1fr; align-items: center; gap: 0.5rem }
.pair select { width: 100%; min-width: 0 }

.answer { margin: 0; font-weight: 600 }

.links { display: grid; gap: 0.35rem; margin: 0; padding: 0; font-size: 0.88rem }

.links li {
  display: grid;
  grid-template-columns: 4.2rem 1fr 1fr;
  align-items: center;
  gap: 0.2rem 0.4rem;
  margin: 0;
  padding: 0.45rem 0.6rem;
  border-radius: 8px;
  background: var(--muted);
}

.links b { color: var(--swap) }
.links li > span { display: flex; align-items: center; gap: 0.35rem }
.links small { grid-column: 1 / -1; color: var(--trouble) }
