section { display: grid; grid-template-columns: minmax(0, 1fr); align-content: start; gap: 0.5rem }
.summary { margin-top: -0.5rem }
.reports { width: 100%; margin: 0; padding: 0; max-height: 18rem; font-size: 0.82rem }
.reports :global(:is(td, th)) { height: auto; padding: 0.2rem 0.35rem }

.ask { width: 3.3rem; margin: 0; padding-inline: 0; outline-offset: 0; scroll-margin-top: 2.5rem }
.asked { background: var(--success-soft); color: var(--success) }

/* This only shows while the keys are on one of the buttons. */
.keys { margin-block: -0.3rem -0.6rem; visibility: hidden }
section:has(.ask:focus-visible) .keys { visibility: visible }
