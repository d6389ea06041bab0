.choices { display: grid; grid-template-columns: 1fr 1fr; gap: 0.5rem }
.choices button { min-height: 2.75rem }

.choices button[aria-pressed="true"] {
  border-color: #2c6b45;
  background: #2c6b45;
  color: white;
}

.flight { display: flex; gap: 0.5rem }
.flight input { flex: 1; min-width: 0 }

.start-again { justify-self: start }
