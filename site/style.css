@import "stet/look";

@palette { color: #9c3524; gray: warm }

:root {
  --radius: 10px;
  --font-size: 15px;
  --font-heading: "Iowan Old Style", "Palatino Linotype", Palatino, Georgia, serif;
  --paper: light-dark(#f7f1e6, #191513);
  --alarm: light-dark(#b3261e, #ff9187);
}

html, body { background: var(--paper) }
h1, h2 { font-family: var(--font-heading) }
.lodge :is(h1, h2, p) { margin: 0 }

/* The page is one column on a phone. With room, the questions stand beside what they lead to. */
.lodge {
  display: grid;
  grid-template-columns: minmax(0, 1fr);
  gap: 1.25rem clamp(1.5rem, 3vw, 2.5rem);
  max-width: 86rem;
  margin-inline: auto;
  padding: clamp(1rem, 2.5vw, 2rem);
  counter-reset: question;
}

/* In one column the advice comes last, so a reminder brings it up to follow the first question. */
@media screen and (width < 62rem) {
  .lodge:has(.reminder) .questions { display: contents }
  .lodge:has(.reminder) :is(.welcome, .panorama, .question:first-child, .counsel) { order: -1 }
}

@media screen and (min-width: 62rem) {
  .lodge {
    grid-template-columns: clamp(21rem, 30vw, 24rem) minmax(0, 1fr);
    grid-template-rows: auto auto 1fr auto;
    align-items: start;
  }

  .welcome { grid-area: 1 / 1 }
  .questions { grid-area: 2 / 1 / span 2 }
  .panorama, .ill .panel { grid-area: 1 / 2 / span 2 }
  .panel, .ill .panorama { grid-area: 3 / 2 }
  .small-print { grid-area: 4 / 1 / auto / -1 }
}

.welcome { display: grid; gap: 0.4rem }
.welcome h1 { font-size: 1.95rem; line-height: 1.1; letter-spacing: -0.02em }

.eyebrow {
  display: flex;
  align-items: center;
  gap: 0.5em;
  color: var(--tone, var(--primary-text));
  font-size: 0.78rem;
  font-weight: 700;
  letter-spacing: 0.1em;
  text-transform: uppercase;
}

.panel {
  display: grid;
  grid-template-columns: minmax(0, 1fr);
  gap: 1.25rem;
  padding: clamp(1rem, 2.5vw, 1.75rem);
  border: 1px solid var(--border);
  border-radius: 16px;
  background: var(--card);
}

.panel h2 { font-size: clamp(1.6rem, 3vw, 2.1rem); line-height: 1.15; outline: none }

.questions { display: grid; grid-template-columns: minmax(0, 1fr); gap: 1.25rem }

.question {
  display: grid;
  grid-template-columns: minmax(0, 1fr);
  gap: 0.6rem;
  padding-top: 1.1rem;
  border-top: 1px solid var(--border);
}

.question h2 { display: flex; align-items: center; gap: 0.6rem; font-size: 1.3rem }

.question h2::before {
  content: counter(question) / "";
  counter-increment: question;
  display: grid;
  flex: none;
  place-items: center;
  width: 1.6rem;
  height: 1.6rem;
  border: 1.5px solid var(--primary-text);
  border-radius: 50%;
  color: var(--primary-text);
  font: 700 0.85rem var(--font-sans);
}

.question .muted { font-size: 0.9rem }
.question.answered h2::before { background: var(--primary-text); color: var(--paper) }

.small-print { color: var(--muted-foreground); font-size: 0.85rem; text-align: center }

/* On paper there is only the advice, to carry up the trail. */
@media print {
  html, body { background: white }
  .lodge { gap: 0.75rem; padding: 0 }
  .lodge .panel { gap: 0.75rem; padding: 0; border: none }
  .questions, .lodge button:not([role="tab"][aria-selected="true"]) { display: none }
}
