.news { padding-top: 0.5rem; border: none; border-top: 1px solid var(--border) }
summary { font-weight: 600 }
label { font-weight: 400 }

form { display: grid; grid-template-columns: minmax(0, 1fr); gap: 0.6rem }

.kinds, .dates {
  display: grid;
  grid-template-columns: repeat(auto-fit, minmax(9.5rem, 1fr));
  gap: 0.5rem;
  margin: 0;
  padding: 0;
  border: none;
}

/* Each of these is large enough for a thumb. */
button, select, input[type="date"] { min-height: 2.75rem }
label:has([type="radio"], [type="checkbox"]) { padding-block: 0.7rem }
.list button { flex: none; width: 2.75rem }

.list { outline: none }
.list li { flex-wrap: nowrap; justify-content: space-between }
