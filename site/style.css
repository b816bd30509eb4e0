@import "stet/look";

@palette { color: #e8b45c }

:root {
  --font-heading: "Iowan Old Style", "Palatino Linotype", Palatino, Georgia, "Liberation Serif", serif;
  --radius: 10px;
  --night: #14101b;
  --panel: #1f1929;
  --raised: #2b2338;
  --line: #3d3350;
  --ink: #f1e8da;
  --faint: #b3a8c0;
  --candle: #f0c274;
  --good: #a6e0a0;
  --bad: #ff9d8a;
  --imagined: #b5d8ff;
}

/* The look's own parts take their colors from these. */
:root, .dark {
  --background: var(--night);
  --foreground: var(--ink);
  --card: var(--panel);
  --popover: var(--panel);
  --muted: var(--raised);
  --secondary: var(--raised);
  --accent: var(--raised);
  --muted-foreground: var(--faint);
  --border: var(--line);
}

/* These are the same colors as in src/picture/brush.stet. */
.scent-you { --scent: rgb(255 214 82) }
.scent-me { --scent: rgb(84 226 190) }
.scent-gift { --scent: rgb(255 138 200) }
.scent-danger { --scent: rgb(255 100 56) }
.scent-denial { --scent: rgb(132 132 255) }

.chips { white-space: nowrap }

.chip {
  display: inline-block;
  padding: 0 0.6em;
  border-radius: 1em;
  background: var(--scent);
  color: #17121f;
  font: 600 0.78rem / 1.55 var(--font-sans);
}

.rehearsal { display: flex; gap: 6px; align-items: center; margin: 0; padding: 2px 12px; border-radius: 1em; background: var(--imagined); color: var(--night); font-size: 0.9rem; font-weight: 600 }

.quote { font-family: var(--font-heading); font-style: italic; line-height: 1.2 }

.slips { display: flex; flex-wrap: wrap; gap: 2px 14px; margin: 0; padding: 0; list-style: none; font-size: 0.85rem }
.slips li { margin: 0 }

.page { margin: 0 auto; padding: 0 20px 20px }

.page > header { display: flex; align-items: center; min-height: 52px }
h1 { margin: 0 auto 0 0; font-size: clamp(1.1rem, 5vw, 1.6rem); font-weight: 400; letter-spacing: 0 }
.sound:not(:hover) { background: none; color: inherit }
h1 em { color: var(--candle) }

/* With a large font on a phone, the title and four buttons have to share one row. */
@media (width < 20em) {
  h1 { font-size: 5vw }
  .page > header > button { width: 44px; padding-inline: 0 }
}

.stage { position: relative; container-type: inline-size; --room-width: 100cqw }
.room { width: var(--room-width); margin-inline: auto }
.stage canvas { display: block; width: 100%; aspect-ratio: 1080 / 560; border-radius: 14px }
.stage > .rehearsal { position: absolute; top: calc(var(--room-width) * 560 / 1080 - 31px); left: calc(50% - var(--room-width) / 2 + 6px); box-shadow: 0 0 0 2px var(--night); pointer-events: none }
@container (min-width: 620px) { .stage > .rehearsal { top: 15cqw; left: 10px } }
.clickable { cursor: pointer }

/* A screen that's about as tall as the room has to show all of it under the page's header. */
@media (max-aspect-ratio: 21 / 10), (min-width: 1001px) {
  .stage { --room-width: min(100cqw, (100svh - max(52px, 3.25rem)) * 1080 / 560) }
}

main { display: grid; grid-template: auto 1fr / minmax(0, 1fr) 320px; gap: 12px 14px; align-items: start }
aside { grid-area: 1 / 2 / span 2; display: grid; gap: 12px }

/* Every dialog has a header, a middle that scrolls, and a footer. */
dialog.folio {
  display: grid;
  grid-template: auto minmax(0, 1fr) auto / minmax(0, 1fr);
  gap: 14px;
  width: min(max(920px, 57.5rem), 100vw - 16px);
  max-width: none;
  max-height: calc(100dvh - 32px);
  padding: clamp(10px, 2.5vw, 22px);
  border: 1px solid var(--line);
  background: var(--panel);
}

dialog.folio > * { margin: 0 }
dialog.folio h2 { margin: 0; outline: none; color: var(--candle); font: min(1.9rem, 10vw) / 1.15 var(--font-heading) }
dialog.folio > footer { display: flex; flex-wrap: wrap; justify-content: end; gap: 8px }
dialog.folio > footer button, .afterward button { max-width: 100%; white-space: normal }

/* On a small screen the header and footer would leave the middle no room, so all three scroll. A
   larger font makes more screens small. */
@media (max-height: max(640px, 40em)), (width < 20em) {
  dialog.folio { grid-template-rows: repeat(3, max-content); overflow-y: auto }
}

/* The room gives up width on a low screen, so that the bottles stay in view. */
@media (min-width: 1001px) {
  .page { --below-room: 270px }
  .page.aided { --below-room: 344px }
  .page { max-width: clamp(1160px, (100dvh - var(--below-room)) * 1080 / 560 + 374px, 1720px) }
}

@media (max-width: 1000px) {
  .page { padding-inline: 10px }
  main { display: flex; flex-direction: column; align-items: stretch; gap: 8px }
  aside { grid-template-columns: repeat(auto-fit, minmax(280px, 1fr)); gap: 8px }
}

/* In a high-contrast theme, the look fills a pressed or current button and lets our own colors back
   in, which weren't chosen for that. These keep to the theme's, and show their state in other ways. */
@media (forced-colors: active) {
  .page button:is([aria-pressed="true"], [aria-current="true"]) { forced-color-adjust: auto; background: ButtonFace; color: ButtonText }
}
