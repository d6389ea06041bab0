.verdict { display: grid; gap: 0.4rem }
.counsel, .verdict { outline: none }
