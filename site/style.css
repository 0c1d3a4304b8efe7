@import "stet/look";
@import "./art.css";
@import "./postcard.css";

@palette { color: #14607f; gray: warm }

/* The page is a paper chart, so it stays light. Its type and its buttons are large, for older eyes
   and wet fingers. */
:root {
  color-scheme: light;
  font-size: 112.5%;
  --font-size: 1rem;
  --background: light-dark(#fbf5e6, #10222c);
  --font-heading: "Iowan Old Style", "Palatino Linotype", Palatino, Georgia, "Liberation Serif", serif;
  --secondary: light-dark(#f4ead2, #1a3340);
  --radius: 12px;

  --ink: #173a4f;
  --paper: #fffdf6;
  --sand: #f6e3b4;
  --sea: #a9dcdc;
  --deep: #14607f;
  --coral: #e2614b;
  --rust: #a93a28;
  --gold: #f6c344;
  --leaf: #4c9a6a;
}

h1, h2, h3 { color: var(--ink); font-family: var(--font-heading); letter-spacing: 0 }
h2 { font-size: 1.45rem }
button:where(:not(.zoomable *)), input, select { min-height: 2.75rem }
button.small { min-height: 2.25rem }
button.large { min-height: 3.5rem; font-size: 1.2rem }
small, .muted { font-size: 0.9rem }
label, input, select { font-size: 1rem }

.spread, .sheet { width: 100%; max-width: 84rem; margin-inline: auto; padding: 1.4rem clamp(0.9rem, 2.5vw, 2rem) }
.brand { color: var(--ink); font: 700 1.25rem var(--font-heading) }

/* A chart on the left and a panel on the right, or one above the other on a narrow screen. */
.spread {
  display: grid;
  grid-template-columns: minmax(0, 1fr);
  align-items: start;
  gap: 1.75rem;
}

@media (width >= 56rem) {
  .spread { grid-template-columns: minmax(0, 4fr) minmax(0, 3fr) }
}

.harbour h1 { font-size: clamp(1.7rem, 3.4vw, 2.5rem) }
.how { display: grid; grid-template-columns: repeat(auto-fit, minmax(8.5rem, 1fr)); gap: 1rem; padding: 0; list-style: none; font-size: 0.9rem }
.how li { margin: 0 }
.how b { display: block; color: var(--ink); font: 700 1.15rem/1.5 var(--font-heading) }
.ideas { display: flex; flex-wrap: wrap; gap: 0.4rem }
.ideas button { border-radius: 2rem; font-size: 0.8rem; font-weight: 400 }
.no-fuss label { min-height: 2.75rem; align-items: center }
.no-fuss input { width: 1.5rem; height: 1.5rem; min-height: 0; margin-block: 0 }
.list li > div { min-width: 0; overflow-wrap: anywhere }
.crew:empty { display: none }
.set-sail { padding-top: 1rem; border-top: 1px solid var(--border) }

/* The chart shrinks to leave room for the good news and the thanks, and for Go ashore. */
@media screen and (width >= 56rem) {
  .progress .chart { width: min(100%, max(20rem, (100dvh - 18rem) * 1.5)); margin-inline: auto }
  .progress:has(.land-ho) .chart { width: min(100%, max(20rem, (100dvh - 28rem) * 1.5)) }
}

/* The boat and the good news stay in sight beside a long list of names, and a lot of news scrolls.
   The column grows if they don't fit, since the page can't be scrolled to what spills out of it. */
@media screen and (width >= 56rem) and (height >= 36rem) {
  .alongside { position: sticky; top: 4.5rem; display: flex; flex-direction: column; min-height: calc(100dvh - 7rem) }
  .news { flex: 1 0 4rem; overflow-y: auto; align-content: start }
}

/* An upright tablet leaves room for the names, and has the news below them so that they stay put. */
@media (width < 56rem) {
  .progress .chart { width: min(100%, max(20rem, 48dvh)); margin-inline: auto }
  .alongside { display: contents }
  .news { order: 1; margin-bottom: 4rem }
}

.progress h2 { font-size: clamp(1.4rem, 4vw, 1.9rem) }
.progress h2 + p { margin-top: 0.2rem }
.progress mark { padding-inline: 0.25em; border-radius: 4px; background: var(--gold); color: var(--ink) }

.names { display: grid; grid-template-columns: repeat(auto-fill, minmax(8.25rem, 1fr)); gap: 0.6rem }

.names button {
  display: flex;
  align-items: center;
  justify-content: start;
  gap: 0.45rem;
  min-height: 4rem;
  padding: 0.4rem 0.65rem;
  border: 2px solid var(--ink);
  border-radius: var(--radius);
  background: var(--paper);
  box-shadow: 0 3px 0 var(--ink);
  color: var(--ink);
  font-size: 1.1rem;
  font-weight: 700;
  line-height: 1.15;
  text-align: start;
  white-space: normal;
  overflow-wrap: anywhere;
  touch-action: manipulation;
}

/* On a tablet, a button has room for a word of 12 letters. A wide one goes under the icon rather
   than being split, and Today always has room for two columns. */
@media (width >= 32rem) {
  .names { grid-template-columns: repeat(auto-fill, minmax(10.7rem, 1fr)) }
  .names button { flex-wrap: wrap; align-content: center; gap: 0 0.4rem; padding-inline: 0.45rem; overflow-wrap: break-word }
  .names span { flex: 1 1 min-content; min-width: 0 }
}

@media (width >= 56rem) { .deck { grid-template-columns: minmax(0, 4fr) minmax(22.05rem, 3fr) } }

.names svg { flex: none; color: var(--coral) }
.names [aria-pressed="true"] { background: var(--deep); color: white }
.names [aria-pressed="true"] svg { color: var(--gold) }

.news { display: grid; gap: 0.5rem; padding: 0; list-style: none }
.news li { display: flex; align-items: center; gap: 0.6rem; margin: 0; padding: 0.6rem 0.8rem; border-radius: var(--radius); background: var(--sand); overflow-wrap: anywhere }
.news svg { flex: none }
.news .return { order: -1; background: var(--gold); font-weight: 700 }

dialog.check-in { width: min(34rem, 100% - 1.5rem); text-align: center; overflow-wrap: anywhere }
.check-in > * + * { margin-top: 0.8rem }
.check-in h2 { font-size: 2rem; outline: none }
.check-in > p:first-of-type { color: var(--ink); font-size: 1.2rem }
.check-in blockquote { padding: 0.9rem; border: 0; border-radius: var(--radius); background: var(--sand); color: var(--ink); font: italic 1.5rem/1.25 var(--font-heading) }

/* The two answers look alike, since neither is the wrong one. */
.answers { display: grid; grid-template-columns: 1fr 1fr; gap: 0.8rem }
.answers button { min-height: 5rem; border: 2px solid var(--ink); background: var(--sea); box-shadow: 0 3px 0 var(--ink); color: var(--ink); font-size: 1.25rem; font-weight: 700; white-space: normal; touch-action: manipulation }
.answers [aria-pressed="true"] { background: var(--deep); color: white }

/* Thanks appear in the bottom corner, where they cover neither the chart nor the links, and they
   give way to the next person's question. */
.toasts { --toasts-inset: auto auto calc(0.6rem + var(--over-links, 0rem) + var(--over-notice, 0rem)) 0.6rem; width: min(31rem, 100vw - 1.2rem) }
.toasts.over-notice { --over-notice: 4.5rem }
.toast { border: 2px solid var(--ink); color: var(--ink); font-size: 1.1rem; font-weight: 700 }
.toast[data-kind="success"] { padding-block: 0.4rem; font-size: 1rem; line-height: 1.25; overflow-wrap: anywhere }
.toast[data-kind="success"] button { flex: none }
dialog .toast[data-kind="success"], .toast[data-kind="success"] .toast-dismiss { display: none }

/* Here the look puts the links at the foot of the window. */
@media (width <= 48rem) { .toasts { --over-links: 3.6rem; width: calc(100% - 1.2rem) } }

.land-ho { display: flex; flex-wrap: wrap; align-items: center; gap: 0.6rem 1rem; padding: 0.8rem 1rem; border-radius: var(--radius); background: var(--gold) }
.land-ho > div { flex: 1 1 16rem }
.land-ho h2 { font-size: 1.5rem }

button.inviting { background: var(--gold); color: var(--ink); font-weight: 700 }
.sample-notice { display: flex; flex-wrap: wrap; align-items: center; justify-content: center; gap: 0.3rem 1rem; padding: 0.3rem 1rem; background: var(--ink); color: white; font-size: 0.9rem }
.sample-notice p { margin: 0 }

.totals { display: flex; gap: 1.6rem }
.totals div { display: flex; flex-direction: column-reverse; text-align: center }
.totals dt { margin: 0; color: var(--muted-foreground); font-size: 0.9rem }
.totals dd { margin: 0; color: var(--ink); font: 700 1.6rem/1.1 var(--font-heading) }

@media (width >= 56rem) { .logbook { grid-template-columns: minmax(0, 2fr) minmax(0, 1fr) } }
.logbook td { height: 3.1rem }
.unread button { white-space: normal }
dialog.session { width: min(50rem, 100% - 1rem) }
.session h2 { outline: none }
