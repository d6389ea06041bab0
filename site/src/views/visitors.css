.visitors { padding-top: 1.25rem; border-top: 1px solid var(--border) }
h3 { margin: 0; font-size: 1rem }

.bench { display: grid; grid-template-columns: repeat(auto-fit, minmax(13rem, 1fr)); gap: 0.75rem }

button {
  display: flex;
  align-items: start;
  gap: 0.75rem;
  padding: 0.85rem;
  border: 1px solid var(--border);
  border-radius: var(--radius);
  background: var(--paper);
  color: var(--muted-foreground);
}

button:hover { border-color: var(--primary-text) }
strong { display: block; color: var(--foreground) }
