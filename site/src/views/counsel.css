.verdict { display: grid; gap: 0.4rem }
.counsel { outline: none }
