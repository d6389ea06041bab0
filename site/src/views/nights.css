.nights { margin: 0; padding: 0; list-style: none }

/* The nights hang on a line, like lodges on a trail. */
.nights li {
  position: relative;
  margin: 0 0 0 0.75rem;
  padding: 0 0 0.5rem 1rem;
}

.nights li:not(:last-child)::before {
  content: "";
  position: absolute;
  inset: 1rem auto -1rem 0;
  border-left: 2px dotted var(--input);
}

.nights li::after {
  content: "";
  position: absolute;
  top: 0.65rem;
  left: calc(1px - 0.35rem);
  box-sizing: border-box;
  width: 0.7rem;
  height: 0.7rem;
  border: 2px solid var(--input);
  border-radius: 50%;
  background: var(--paper);
}

.nights li.filled::after { border-color: var(--primary-text); background: var(--primary-text) }

label { display: flex; flex-direction: row; align-items: center; gap: 0 }
label span { flex: 0 0 6.1rem }
label :global(select) { flex: 1; min-width: 0 }

.walk {
  display: flex;
  align-items: center;
  justify-content: space-between;
  gap: 0.5rem;
  margin-top: 0.5rem;
  color: var(--muted-foreground);
  font-size: 0.9rem;
}

.walk select { flex: none; width: 7.5rem }
