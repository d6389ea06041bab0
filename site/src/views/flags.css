.walking { --cloth: #b8402c; --print: white }
.rest { --cloth: #2a66ad; --print: white }
.wait { --cloth: #8347b5; --print: white }
.in_hand { --cloth: #2f7a4d; --print: white }
.spare { --cloth: #f0bf3a; --print: #33260a }

.flags {
  display: flex;
  flex-wrap: wrap;
  row-gap: 0.6rem;
  margin: 0;
  padding: 0;
  font-weight: 700;
  list-style: none;
  print-color-adjust: exact;
}

.flags li {
  display: flex;
  align-items: center;
  justify-content: center;
  height: 2.7rem;
  margin: 0;
  border-top: 2px solid var(--input);
}

/* The cloth is narrower than its stretch of string, and hangs a little askew. */
.flag { position: relative; isolation: isolate; width: 2.5rem; color: var(--print) }

.flag::before {
  content: "";
  position: absolute;
  z-index: -1;
  inset: 0 0.15rem;
  border-radius: 0 0 3px 5px;
  background: var(--cloth);
  transform: skewX(2.5deg);
  transform-origin: top;
}

.flag:nth-child(3n)::before { transform: skewX(-1.5deg) }
.flag:nth-child(3n + 1)::before { transform: skewX(1deg) }

.flight { gap: 0.35rem; padding-inline: 0.5rem }

.term, strong { white-space: nowrap }

.term::before {
  content: "";
  display: inline-block;
  width: 0.6em;
  height: 0.75em;
  margin-inline: 0.15em 0.35em;
  background: var(--cloth);
  print-color-adjust: exact;
}
