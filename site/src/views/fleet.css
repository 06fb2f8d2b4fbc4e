input { width: 15rem; }
.fleet { display: grid; grid-template-columns: repeat(auto-fill, minmax(16.5rem, 1fr)); gap: 1rem; }

.vehicle {
  display: grid;
  grid-template-columns: minmax(0, 1fr);
  gap: 0.3rem;
  padding: 0.9rem 1rem;
  border: 1px solid var(--border);
  border-radius: calc(var(--radius) * 1.5);
  background: var(--card);
  text-align: start;
}

.vehicle:hover { border-color: var(--input); }
.title { display: flex; align-items: center; justify-content: space-between; }
svg { --exit-radius: 3.5px; width: 100%; height: 6rem; overflow: visible; }
