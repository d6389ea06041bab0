.help { --tone: var(--alarm); border: 2px solid var(--alarm) }
.help h2 { color: var(--alarm) }
.help [role="alert"] { scroll-margin: 2rem }

.steps { display: grid; gap: 0.5rem; margin: 0; font-size: 1.1rem }

.health-post {
  display: flex;
  flex-wrap: wrap;
  align-items: center;
  gap: 0.75rem 1.5rem;
  padding: 1rem;
  border-radius: var(--radius);
  background: color-mix(in srgb, var(--alarm) 9%, transparent);
}

.health-post label { flex: 1 1 14rem }
.directions { display: grid; flex: 2 1 16rem; gap: 0.75rem; font-weight: 600 }
