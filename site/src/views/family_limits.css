.limits { padding-top: 0.5rem; border: none; border-top: 1px solid var(--border) }
summary { font-weight: 600 }
label { font-weight: 400 }
b { color: var(--primary-text) }
