.offers { display: grid; gap: 0.5rem; }

.offer {
  display: flex;
  gap: 0.7rem;
  width: 100%;
  padding: 0.6rem 0.75rem;
  border: 1px solid var(--border);
  border-radius: var(--radius);
  background: var(--card);
  cursor: pointer;
}

.offer:has(:checked) { border-color: var(--dated); box-shadow: 0 0 0 1px var(--dated); }
.offer > span { display: grid; gap: 0.1rem; }
.clues { display: flex; flex-wrap: wrap; gap: 0.3rem; margin-top: 0.2rem; }

.outcome {
  display: flex;
  flex-wrap: wrap;
  gap: 0 0.75rem;
  justify-content: space-between;
  padding: 0.6rem 0.75rem;
  border-radius: var(--radius);
  background: color-mix(in srgb, var(--dated) 11%, transparent);
}

button { width: 100%; }
