footer {
  display: grid;
  grid-template-columns: repeat(auto-fit, minmax(max(15rem, 21%), 1fr));
  gap: 1.2rem 2rem;
  padding: 1rem 1.1rem 0;
}

h2 { margin-bottom: 0.2rem; font-size: 1.1rem }
p { color: var(--muted-foreground); font-size: 0.86rem }
small { grid-column: 1 / -1; color: var(--muted-foreground) }
