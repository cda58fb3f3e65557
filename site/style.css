@import "stet/look";

@palette { color: #ffc933; gray: cool }

/* The terminal at night, with yellow signs. Each view's own styles are in the .css file beside it. */
:root {
  --night: #121a2f;
  --panel: #1b2542;
  --line: #33406a;
  --sign: #0b0d14;
  --yellow: #ffc933;
  --soft: #b4bfdc;
  --floor: #efe5d1;
  --ink: #1a2038;
  --font-sans: "Helvetica Neue", Helvetica, Arial, sans-serif;
  --font-heading: var(--font-sans);
}

/* The look and the ready-made parts take their grays from these. */
.dark {
  --background: #121a2f;
  --card: #1b2542;
  --popover: #1b2542;
  --muted: #121a2f;
  --secondary: #2a365c;
  --accent: #2a365c;
  --border: #33406a;
  --muted-foreground: #b4bfdc;
}

html, body { background: var(--night); }

main {
  display: grid;
  grid-template-columns: minmax(0, 1fr);
  min-height: 100dvh;
  background: radial-gradient(90rem 40rem at 50% -10rem, #24325c, var(--night)) no-repeat;
}

/* Large text grows only while the whole sign fits the window, or its half beside the terminal. */
html:has(.play) { font-size: min(1rem, max(16px, 100svh / 17.5)); }

@media (max-height: 34rem) and (min-width: 36rem), (max-height: 544px) and (min-width: 576px) {
  html:has(.play) { font-size: min(1rem, max(16px, 100svh / 17.5), 100vw / 36); }
}

.verdict-right { --verdict: #5fdc92; }
.verdict-outdated { --verdict: #ffb03a; }
.verdict-borrowed { --verdict: #6db6ff; }
.verdict-invented { --verdict: #ff7fae; }

.report, .logbook {
  display: grid;
  grid-template-columns: minmax(0, 1fr);
  align-content: start;
  gap: 1rem;
  width: min(100%, 64rem);
  margin-inline: auto;
  padding: clamp(0.75rem, 3vw, 2rem) clamp(0.5rem, 2vw, 1rem) 3rem;
}

/* The boarding pass at the top of the report and the logbook. */
.pass { display: grid; grid-template-columns: 1fr 17rem; color: var(--ink); }
.pass :is(h1, p, dl, dd) { margin: 0; }
.pass :focus-visible { outline-color: var(--ink); }
.result, .stub { display: grid; gap: 0.5rem; padding: 1.25rem 1.5rem; border-radius: 1rem; background: #fbf5e6; }
.result { position: relative; border-left: 0.9rem solid var(--yellow); }
.result h1 { color: inherit; font-size: clamp(1.6rem, 4vw, 2.4rem); font-weight: 800; line-height: 1.1; outline: none; }
.result p { font-size: 1rem; }

.result .eyebrow, .stub dt {
  color: #6b6350;
  font-size: 0.75rem;
  font-weight: 700;
  letter-spacing: 0.14em;
  text-transform: uppercase;
}

.stub { grid-template-rows: 1fr; border-left: 2px dashed #b9ad90; }
.stub dl { display: flex; flex-wrap: wrap; justify-content: space-between; gap: 0.5rem; }
.stub dd { font-size: 1.25rem; font-weight: 700; }
.stub button { min-height: 2.6rem; font-weight: 700; }
.stub button:not(.primary) { border: 1px solid #8d8367; background: none; color: var(--ink); }
.stub button:not(.primary):hover { background: #efe5cb; }

@media (max-width: 48rem) {
  .pass { grid-template-columns: minmax(0, 1fr); }
  .result, .stub { padding: 1rem; }
  .result { border-left: 0; border-top: 0.6rem solid var(--yellow); }
  .stub { border-left: 0; border-top: 2px dashed #b9ad90; }
}

/* A section of the report or the logbook. */
.panel {
  display: grid;
  grid-template-columns: minmax(0, 1fr);
  gap: 0.75rem;
  padding: 1.1rem clamp(0.75rem, 2.5vw, 1.5rem) 1.25rem;
  border: 1px solid var(--line);
  border-radius: 1rem;
  background: var(--panel);
}

.panel h2 { margin: 0; color: var(--yellow); font-size: 1.15rem; }
.alert { margin: 0; padding-inline: clamp(0.75rem, 2.5vw, 1.5rem); border: 1px solid var(--yellow); border-radius: 1rem; font-size: 1rem; }
.note { margin: 0; color: var(--soft); font-size: 0.875rem; }

/* A refusal is at the foot of the window, as Stet's own notices are, and the page can be scrolled
   clear of it. Its button says "Dismiss", so it needs no ×. */
.toasts { --toasts-inset: auto 0 1rem; margin-inline: auto; }
body:has(.toast) { padding-bottom: 6rem; }
.toast, .toast button { font-size: min(0.875rem, 4.4vw); }
.toast [aria-label="Dismiss"] { display: none; }
