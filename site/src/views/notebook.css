section { display: grid; grid-template-columns: minmax(0, 1fr); align-content: start; gap: 0.5rem }
.summary { margin-top: -0.5rem }
.reports { width: 100%; margin: 0; padding: 0; max-height: 19rem; font-size: 0.82rem }
.reports :global(:is(td, th)) { height: auto; padding: 0.3rem 0.5rem }
