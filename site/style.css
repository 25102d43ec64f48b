@import "stet/look";

@palette { color: #1d7a68; gray: warm }

:root {
  --font-heading: "Iowan Old Style", Charter, Georgia, "Liberation Serif", serif;
  --paper: light-dark(#f6f1e7, #171614);

  /* Yellow exposure and blue incubation combine into a green wave. */
  --exposure: light-dark(#b87400, #f0b545);
  --incubation: light-dark(#2b6cc4, #7db0f5);
  --first-wave: light-dark(#12806a, #4fd1b0);
  --second-wave: light-dark(#8348c2, #c39bf5);
  --explained: light-dark(#a3b5b3, #5b6d6c);
  --unexplained: light-dark(#d23c2a, #ff7a66);
  --hatching: repeating-linear-gradient(135deg, #8886 0 1.5px, transparent 1.5px 6px);
}

/* High-contrast mode drops every fill, so each drawing's sheet says what it keeps. These are for
   those parts, which then match the colors that the reader has chosen. */
@media (forced-colors: active) {
  :root {
    --card: Canvas;
    --foreground: CanvasText;
    --muted-foreground: CanvasText;
    --ring: Highlight;
    --hatching: repeating-linear-gradient(135deg, CanvasText 0 1px, transparent 1px 6px);
  }
}

body { background: var(--paper) }
h1, h2, h3, p { margin: 0 }
h2 { font-family: var(--font-heading); letter-spacing: 0 }

.panel {
  min-width: 0;
  padding: 0.9rem 1.1rem;
  border: 1px solid var(--border);
  border-radius: 14px;
  background: var(--card);
  box-shadow: 0 1px 3px #4030100f;
}

.panel > header {
  display: flex;
  flex-wrap: wrap;
  align-items: center;
  justify-content: space-between;
  gap: 0.25rem 1rem;
  min-height: 2rem;
}

.panel h2 { font-size: 1.25rem }

.hint { color: var(--muted-foreground); font-size: 0.82rem }

/* What the ranking or the interviews amount to: green if they single one out, amber if unresolved. */
.sentence { padding: 0.45rem 0.75rem; border-radius: 8px; background: var(--secondary); font-size: 0.9rem }
.sentence.one { background: var(--success-soft); color: var(--success) }
.sentence.several { background: var(--warning-soft); color: var(--warning) }

/* A share of some people, which is the width of the <i>. Each view gives its bars their size. */
.bar { display: flex; background: var(--accent) }
.bar i { border-radius: inherit; background: var(--first-wave); transition: width 0.2s }

@media (forced-colors: active) {
  .bar { forced-color-adjust: none; outline: 1px solid CanvasText; background: Canvas }
}

/* The window's corner has the ranking's buttons, so toasts go beside that column. */
@media (min-width: 64rem) {
  .toasts { --toasts-inset: auto max(25rem, 50vw - 19rem) 1rem auto }
}

@media (max-width: 40rem) {
  .panel { padding-inline: 0.75rem }
}
