@import "stet/look";

@palette { color: #ffc933; gray: cool }

/* The terminal at night, with yellow signs. Each view's own styles are in the .css file beside it. */
:root {
  --night: #121a2f;
  --panel: #1b2542;
  --line: #33406a;
  --sign: #0b0d14;
  --yellow: #ffc933;
  --soft: #b4bfdc;
  --floor: #efe5d1;
  --ink: #1a2038;
  --font-sans: "Helvetica Neue", Helvetica, Arial, sans-serif;
  --font-heading: var(--font-sans);
}

/* The look and the ready-made parts take their grays from these. */
.dark {
  --background: #121a2f;
  --card: #1b2542;
  --popover: #1b2542;
  --muted: #121a2f;
  --secondary: #2a365c;
  --accent: #2a365c;
  --border: #33406a;
  --muted-foreground: #b4bfdc;
}

html, body { background: var(--night); }

main {
  display: grid;
  grid-template-columns: minmax(0, 1fr);
  min-height: 100dvh;
  background: radial-gradient(90rem 40rem at 50% -10rem, #24325c, var(--night)) no-repeat;
}

.verdict-right { --verdict: #5fdc92; }
.verdict-outdated { --verdict: #ffb03a; }
.verdict-borrowed { --verdict: #6db6ff; }
.verdict-invented { --verdict: #ff7fae; }

/* A section of the report. */
.panel {
  display: grid;
  grid-template-columns: minmax(0, 1fr);
  gap: 0.75rem;
  padding: 1.1rem clamp(0.75rem, 2.5vw, 1.5rem) 1.25rem;
  border: 1px solid var(--line);
  border-radius: 1rem;
  background: var(--panel);
}

.panel h2 { margin: 0; color: var(--yellow); font-size: 1.15rem; }
.note { margin: 0; color: var(--soft); font-size: 0.875rem; }
