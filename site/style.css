@import "stet/look";

@palette { color: #14607f; gray: warm }

/* The page is a paper chart, so it stays light. Its type and its buttons are large, for older eyes
   and wet fingers. */
:root {
  color-scheme: light;
  --font-size: 1.125rem;
  --font-heading: "Iowan Old Style", "Palatino Linotype", Palatino, Georgia, "Liberation Serif", serif;
  --radius: 12px;

  --ink: #173a4f;
  --paper: #fffdf6;
  --sand: #f6e3b4;
  --sea: #a9dcdc;
  --deep: #14607f;
  --coral: #e2614b;
  --rust: #a93a28;
  --gold: #f6c344;
  --leaf: #4c9a6a;
}

/* The inks that every drawing shares. */
.art { fill: none; stroke: var(--ink); stroke-width: 2; stroke-linecap: round; stroke-linejoin: round }
.art .ink { fill: var(--ink) }
.art .white { fill: var(--paper) }
.art .coral { fill: var(--coral) }
.art .gold { fill: var(--gold) }
.art .blue { fill: #58a6cf }
.art .leaf { fill: var(--leaf) }
.art .wood { fill: #a8795a }
.art .sand { fill: var(--sand) }
.art .grass { fill: #a4cd87; stroke: none }
.art .shallows { fill: #ffffff4d; stroke: #14607f33; stroke-width: 1 }
.art .beam { fill: #fff3b0bb; stroke: none }
.art .steam { stroke: var(--paper); stroke-width: 4 }
