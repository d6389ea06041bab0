.doubt { align-items: end }
.doubt small { flex-basis: 100% }
