.plan { display: grid; grid-template-columns: minmax(0, 1fr); gap: 1rem }
.plan > button { justify-self: start }

footer { display: flex; align-items: center; justify-content: space-between; gap: 1rem }
footer button { flex: none }
