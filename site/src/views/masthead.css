.masthead {
  display: flex;
  flex-wrap: wrap;
  gap: 0.5rem 1rem;
  align-items: center;
  justify-content: space-between;
  margin-bottom: 1rem;
  padding: 0.7rem 0;
  border-bottom: 3px double var(--foreground);
}

h1 { margin: 0; font: 700 1.4rem var(--font-heading); }
select { width: auto; max-width: 16rem; }
.station { display: inline-flex; gap: 0.35rem; align-items: center; margin-inline-end: 0.5rem; }
