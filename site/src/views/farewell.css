header { display: grid; justify-items: center; gap: 4px; text-align: center }
header p { margin: 0 }
.epilogue { font: italic 1.15rem / 1.3 var(--font-heading) }
.tally { color: var(--faint); font-size: 0.88rem }

/* Two sheets of paper, ruled so that each turn lines up across both. */
.transcripts { overflow: auto; border-radius: 8px; color: #2e2433; --gutter: 10px }
.titles, li { display: grid; grid-template-columns: minmax(0, 1fr) minmax(0, 1.35fr); gap: var(--gutter); margin: 0 }
.titles { position: sticky; top: 0; z-index: 1; background: var(--panel) }
ol { margin: 0; padding: 0; list-style: none }

h3 { margin: 0; padding: 10px 14px 8px; border-bottom: 2px solid #2e243355; border-radius: 8px 8px 0 0; color: inherit; font: 1.15rem var(--font-heading) }
h3:first-child, .yours { background: #f3ead6 }
h3:last-child, .host { background: #dfe6d3 }

.line { position: relative; display: grid; align-content: start; gap: 2px; padding: 8px 12px 8px 38px }
.yours, .host { border-bottom: 1px solid #2e243320 }
.line p { margin: 0; overflow-wrap: anywhere }
.line :global(.slips) { color: #544a5c; font-size: 0.8rem }
.line :global(.chips) { white-space: normal }
.turn { position: absolute; top: 11px; left: 8px; width: 20px; color: #6a5f6e; font-size: 0.8rem; text-align: right }
.said { font-size: 1.12rem }
.quiet { color: #62576a; font-size: 0.95rem }
.garbled .said :global(.quote) { text-decoration: underline wavy #b5482c 1px; text-underline-offset: 4px }
.reply { color: #544a5c; font-size: 0.88rem }
.reply :global(.quote) { font-size: 1rem }
.gain { color: #27622c }
.loss { color: #9c2c18 }

.yours { display: flex; justify-content: space-between; align-items: start }
.look-back { flex: none; display: flex; align-items: center; gap: 5px; min-height: 36px; margin: 3px; padding: 0 8px; border-radius: 8px; color: #6b4310; font-size: 0.85rem; scroll-margin-top: 48px }
.look-back:hover { background: #2e243318 }
.look-back:focus-visible { outline: 2px solid #2e2433; outline-offset: -2px }

.copy { margin-right: auto }

@media (max-width: max(600px, 40em)) {
  .transcripts { --gutter: 4px }
  h3 { padding-inline: 8px; font-size: 1rem }
  .line { padding: 6px 6px 6px 24px }
  .turn { top: 9px; left: 0; width: 18px }
  .said { font-size: 1rem }
  .yours { flex-direction: column }
  .look-back { min-height: 44px; margin: -6px 0 0 16px }
}

/* With a large font on a phone, a column is hardly wider than its longest word. */
@media (width < 20em) {
  .titles, li { grid-template-columns: repeat(2, minmax(0, 1fr)) }
  .look-back :global(svg) { display: none }
}
