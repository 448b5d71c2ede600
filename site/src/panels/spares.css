.spares { display: grid; gap: 0.5rem; padding: 0.7rem; border: 1px dashed var(--primary); border-radius: 10px }
p { margin: 0; font-size: 0.85rem }
