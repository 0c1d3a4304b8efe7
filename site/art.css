/* The inks that every drawing shares. */
.art { fill: none; stroke: var(--ink); stroke-width: 2; stroke-linecap: round; stroke-linejoin: round }
.art .ink { fill: var(--ink) }
.art .white { fill: var(--paper) }
.art .coral { fill: var(--coral) }
.art .gold { fill: var(--gold) }
.art .blue { fill: #58a6cf }
.art .leaf { fill: var(--leaf) }
.art .wood { fill: #a8795a }
.art .sand { fill: var(--sand) }
.art .grass { fill: #a4cd87; stroke: none }
.art .shallows { fill: #ffffff4d; stroke: #14607f33; stroke-width: 1 }
.art .beam { fill: #fff3b0bb; stroke: none }
.art .steam { stroke: var(--paper); stroke-width: 4 }
.art .sea { fill: var(--sea); stroke: none }
.art .grid { stroke: #14607f1f; stroke-width: 1 }
.art .ripple { stroke: #14607f55 }
.art .foam { stroke: var(--paper); stroke-width: 4 }
.art .stripe { stroke: var(--paper); stroke-width: 3 }
.art .cap-0 { fill: var(--gold) }
.art .cap-1 { fill: #f29ab5 }
.art .cap-2 { fill: var(--paper) }
.art .cap-3 { fill: #58a6cf }
.art .face-0 { fill: #f7d3b5 }
.art .face-1 { fill: #b97d56 }
.art .face-2 { fill: #e5b48c }
.art .sailor, .art.compass { stroke-width: 1.4 }

.chart {
  display: block;
  width: 100%;
  border: 2px solid var(--ink);
  border-radius: 6px;
  box-shadow: 0 0 0 5px var(--paper), 0 0 0 6px var(--ink);
}

.ocean { width: min(100%, max(40rem, (100dvh - 10.5rem) * 1400 / 780)); margin-inline: auto; border: 2px solid var(--ink); border-radius: 6px }
.ocean .chart { border: 0; box-shadow: none }

.chart text { fill: var(--ink); font-family: var(--font-heading) }
.chart text:not(.uncharted) { paint-order: stroke; stroke: var(--sea); stroke-width: 8px; stroke-linejoin: round }
.chart .ocean-name { fill: var(--deep); font-size: 26px; font-style: italic; letter-spacing: 3px; text-anchor: middle }
.chart .place-name { font-size: 26px; font-weight: 700 }
.chart .destination { font-size: 38px; text-anchor: end }
.chart .stop text { text-anchor: middle }
.chart .mile { font-size: 21px; font-style: italic }
.chart .uncharted { fill: #14607f66; font-size: 64px; font-style: italic; text-anchor: middle }
.chart polyline { fill: none; stroke-linecap: round; stroke-linejoin: round }
.chart .ahead { stroke: var(--ink); stroke-width: 4; stroke-dasharray: 0 13 }
.chart .wake { stroke: var(--rust); stroke-width: 7 }
.chart .head-start { stroke: var(--gold); stroke-width: 7 }

@media (prefers-reduced-motion: no-preference) {
  .under-way { transition: translate 1.6s ease-in-out }
  .under-way .boat { animation: rock 3s ease-in-out infinite alternate }
  .under-way .dolphin { animation: leap 1.6s ease-in-out infinite alternate }
  .under-way .second .dolphin { animation-delay: -1s }
}

@keyframes rock { from { rotate: -2deg } to { rotate: 2deg } }
@keyframes leap { from { translate: -6px 4px; rotate: -20deg } to { translate: 6px -8px; rotate: 15deg } }
