@import "stet/look";
@import "./art.css";

@palette { color: #14607f; gray: warm }

/* The page is a paper chart, so it stays light. Its type and its buttons are large, for older eyes
   and wet fingers. */
:root {
  color-scheme: light;
  font-size: 112.5%;
  --font-size: 1rem;
  --background: #fbf5e6;
  --font-heading: "Iowan Old Style", "Palatino Linotype", Palatino, Georgia, "Liberation Serif", serif;
  --radius: 12px;

  --ink: #173a4f;
  --paper: #fffdf6;
  --sand: #f6e3b4;
  --sea: #a9dcdc;
  --deep: #14607f;
  --coral: #e2614b;
  --rust: #a93a28;
  --gold: #f6c344;
  --leaf: #4c9a6a;
}

h1, h2, h3 { color: var(--ink); font-family: var(--font-heading); letter-spacing: 0 }
h2 { font-size: 1.45rem }
button, .button, input, select { min-height: 2.75rem }
button.small { min-height: 2.25rem }
button.large { min-height: 3.5rem; font-size: 1.2rem }
small, .muted { font-size: 0.9rem }
label, input, select { font-size: 1rem }

/* A chart on the left and a panel on the right, or one above the other on a narrow screen. */
.spread {
  display: grid;
  grid-template-columns: minmax(0, 1fr);
  align-items: start;
  gap: 1.75rem;
  max-width: 84rem;
  margin-inline: auto;
  padding: 1.4rem clamp(0.9rem, 2.5vw, 2rem);
}

@media (width >= 56rem) {
  .spread { grid-template-columns: minmax(0, 4fr) minmax(0, 3fr) }
}

.harbour h1 { font-size: clamp(1.7rem, 3.4vw, 2.5rem) }
.how { display: grid; grid-template-columns: repeat(auto-fit, minmax(10rem, 1fr)); gap: 1rem; padding: 0; list-style: none; font-size: 0.9rem }
.how li { margin: 0 }
.how b { display: block; color: var(--ink); font: 700 1.15rem/1.5 var(--font-heading) }
.ideas { display: flex; flex-wrap: wrap; gap: 0.4rem }
.ideas button { border-radius: 2rem; font-size: 0.8rem; font-weight: 400 }
.list li > div { min-width: 0; overflow-wrap: anywhere }
.crew:empty { display: none }
.set-sail { padding-top: 1rem; border-top: 1px solid var(--border) }
