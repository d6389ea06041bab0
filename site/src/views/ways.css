.plan { display: grid; grid-template-columns: minmax(0, 1fr); gap: 1rem }
.plan > button { justify-self: start }
