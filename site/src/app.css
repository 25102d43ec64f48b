main {
  display: grid;
  grid-template-columns: minmax(0, 1fr);
  gap: 0.8rem;
  max-width: 88rem;
  margin-inline: auto;
  padding: 0.9rem clamp(0.6rem, 2vw, 1.75rem) 2rem;
}

h1 { font-size: 1.75rem }

.story { font: 1.12rem / 1.35 var(--font-heading) }

.delays { display: grid; grid-template-columns: repeat(auto-fit, minmax(min(19rem, 100%), 1fr)); gap: 0.8rem }
.desk, .curves { display: grid; grid-template-columns: minmax(0, 1fr); gap: 0.8rem }

@media (min-width: 64rem) {
  .desk { grid-template-columns: minmax(0, 1fr) 22rem }
}
