.reminder {
  display: grid;
  justify-items: start;
  gap: 0.4rem;
  padding-bottom: 1.25rem;
  border-bottom: 1px solid var(--border);
  outline: none;
  scroll-margin-block: 1rem;
}

.detail { font-size: 1.1rem }
button { min-height: 2.75rem; margin-top: 0.4rem }
