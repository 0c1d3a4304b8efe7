dialog.postcard-dialog { width: min(66rem, 100% - 1rem); max-width: none; background: var(--background) }
.postcard-dialog > * + * { margin-top: 1rem }
.postcard-dialog h2 { font-size: clamp(1.4rem, 4vw, 2rem); outline: none; overflow-wrap: anywhere }
.announcement { flex: 1 1 14rem }

.postcard { display: grid; grid-template-columns: repeat(auto-fit, minmax(min(21rem, 100%), 1fr)); gap: 1.2rem }
.picture, .back { background: var(--paper); box-shadow: 0 2px 10px #173a4f40 }
.back { display: grid }

.picture { display: block; align-self: center; width: 100%; border: 10px solid var(--paper) }
.picture .sky-0 { fill: #fde3b8 }
.picture .sky-1 { fill: #d8eef7 }
.picture .sky-2 { fill: #fbd5cb }
.picture .sky-3 { fill: #e6e0f5 }
.picture .sun { fill: #f9cf6b }
.picture .cloud { fill: var(--paper) }
.picture text { font-family: var(--font-heading); font-style: italic; text-anchor: middle }
.picture .greetings { fill: var(--ink); font-size: 30px }
.picture .title { fill: var(--rust); font-size: 58px; font-weight: 700; paint-order: stroke; stroke: var(--paper); stroke-width: 9px; stroke-linejoin: round }
.picture .title.long { font-size: 42px }

.message {
  position: relative;
  padding: 1em 1.1em 2.4em;
  border: 8px solid;
  border-image: repeating-linear-gradient(135deg, var(--coral) 0 14px, var(--paper) 14px 24px, var(--deep) 24px 38px, var(--paper) 38px 48px) 8 round;
  color: var(--ink);
  font: 1rem/1.35 var(--font-heading);
  overflow-wrap: anywhere;
}

.message > p { margin: 0 0 0.5em }
.message mark { padding: 0.1em 0.3em; background: var(--gold); color: inherit; font-weight: 700; box-decoration-break: clone }
.message .salutation { font-size: 1.3em; font-style: italic }
.message .signature { position: absolute; inset: auto 1.1em 0.8em auto; margin: 0; font-style: italic }

.postage { float: inline-end; display: flex; align-items: center; margin: 0 0 0.4em 0.6em }
.stamp { width: 3.6em; border: 4px dotted var(--paper); background: var(--sea) }
.postmark { display: grid; place-content: center; width: 7.2em; height: 7.2em; margin: 0 -0.8em 0 0; border: 3px double; border-radius: 50%; font-size: 0.65em; font-weight: 700; text-align: center; rotate: -10deg }

/* Where the two sides are side by side, a long message scrolls, and all else stays in sight. */
@media screen and (width >= 56rem) and (height >= 36rem) {
  dialog.postcard-dialog[open] { display: flex; flex-direction: column }
  .postcard { grid-template-rows: minmax(0, 1fr); min-height: 0; margin-top: 0 }
  .postcard .picture { max-height: 100% }
  .postcard .back { overflow-y: auto }
  .addressees { min-height: 0; padding: 4px; overflow-y: auto }
}

@media screen { .print-run { display: none } }

.album { display: grid; grid-template-columns: repeat(auto-fill, minmax(min(17rem, 100%), 1fr)); gap: 1.6rem }
.album button { display: grid; grid-template-columns: 100%; gap: 0.5rem; font: italic 1.05rem var(--font-heading); text-align: center }
.album .picture { height: auto; rotate: -1deg }
.album button:nth-child(even) .picture { rotate: 1deg }

/* On paper, the two sides are one above the other, to pin up or to cut out and fold. The picture
   has the height that the message leaves, and the card only grows once that's down to 30mm. */
@media print {
  dialog.postcard-dialog { width: 100%; margin: 0; padding: 0; background: none }
  .postcard-dialog > :not(.postcard, .print-run), main:has(~ .postcard-dialog) { display: none }
  .postcard { display: flex; flex-direction: column; gap: 0; width: 168mm; min-height: 228mm; margin: 0 auto; border: 1px dashed gray; print-color-adjust: exact }
  .postcard:has(.crowded) { width: min(100%, 190mm); min-height: 240mm }
  .postcard .picture { flex: 1 0 30mm; min-height: 0 }
  .picture, .back { box-shadow: none }
  .message { min-height: 114mm; font-size: 14pt }
  .message.crowded { font-size: 11pt; line-height: 1.2 }
  .message.packed { font-size: 10.1pt; line-height: 1.15 }
  .postmark { font-size: 10.1pt }

  /* Without this, a card that runs on has its border drawn through each later sheet's first line. */
  .message { box-decoration-break: clone }

  /* A browser rounds the size of its type down a little, and a member's mustn't be under 14pt. */
  .own .message, .own .postmark { font-size: 14.1pt }
  .postcard-dialog .print-run { margin: 0 }
  .print-run .postcard + .postcard { break-before: page }
}
