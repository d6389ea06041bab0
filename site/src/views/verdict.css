.go_on, .head_back, .walk_down { --tone: light-dark(#23683f, #7fd19d) }
.rest { --tone: light-dark(#1f5c9e, #8dbcf2) }
.wait { --tone: light-dark(#7440a8, #cba6f2) }
.lower_loop { --tone: light-dark(#8a5a00, #f0c060) }

.today, .tomorrow { font-size: 1.1rem }
.reason { color: var(--muted-foreground) }
