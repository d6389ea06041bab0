.news { padding-top: 0.5rem; border: none; border-top: 1px solid var(--border) }
summary { font-weight: 600 }
label { font-weight: 400 }

form { display: grid; grid-template-columns: minmax(0, 1fr); gap: 0.6rem }

.kinds, .dates {
  display: grid;
  grid-template-columns: repeat(auto-fit, minmax(9.5rem, 1fr));
  gap: 0.5rem;
  margin: 0;
  padding: 0;
  border: none;
}

/* Each of these is large enough for a thumb. */
button, select, input[type="date"], label:has([type="radio"], [type="checkbox"]) { min-height: 2.75rem }
label:has([type="radio"], [type="checkbox"]) { align-items: center }
.list button { flex: none; width: 2.75rem }

.list li { justify-content: space-between }
