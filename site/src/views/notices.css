.notices { display: grid; gap: 0.4rem; break-inside: avoid }
h3 { margin: 0; font-size: 1rem }
ul { display: grid; gap: 0.3rem; margin: 0; padding: 0; list-style: none }
li { display: flex; gap: 0.5rem; margin: 0 }
svg { flex: none; width: 1.3rem; height: 1.5em; print-color-adjust: exact }

.sign circle { fill: #fff6e2; stroke: #161d38 }
.sign path { stroke: #b3261e; stroke-width: 3.5 }
.snow path { stroke: #1f5c9e; stroke-width: 1.8; stroke-linecap: round }
