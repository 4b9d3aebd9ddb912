@import "stet/look";

@palette { color: #c9351f; gray: warm }

/* The page is a sheet of newsprint, so it has no dark mode. */
:root {
  --ink: #26212b;
  --paper: #f7efdc;
  --white: #fffdf6;
  --yellow: #ffe98f;
  --pencil: #24679e;
  --red: #c9351f;
  --faint: #675e55;
  --gutter: 12px;
  --radius: 3px;
  --font-sans: Georgia, "Liberation Serif", "Times New Roman", serif;
  --font-heading: var(--font-sans);
  --font-size: 16px;
}

html, body, main { background: var(--paper); color: var(--ink) }
main { max-width: 1136px; margin: 0 auto; padding: 10px 16px 48px }

.masthead { display: flex; flex-wrap: wrap; align-items: center; justify-content: space-between; gap: 4px 24px }
.masthead h1 { flex: 1 1 320px; max-width: 520px; margin: 0 }
.masthead canvas { display: block; width: 100% }

/* A row holds three panels, and a broad panel takes the room of two. */
.tier { display: flex; justify-content: center; align-items: start; gap: var(--gutter); margin-bottom: var(--gutter) }
.panel { display: block; width: calc((100% - 2 * var(--gutter)) / 3); aspect-ratio: 360 / 300 }
.panel.broad { width: calc((200% - var(--gutter)) / 3); aspect-ratio: 732 / 300 }
.panel.broad:only-child { width: 100% }

.aside { margin: 0 0 var(--gutter); text-align: center; font-style: italic }

.tally { display: flex; gap: 20px; margin: 0 }
.tally div { display: flex; flex-direction: row-reverse; align-items: center; gap: 8px }
.tally dt { color: var(--ink); font-weight: bold }
.tally dd { display: grid; place-items: center; margin: 0; font: bold 19px/1 system-ui, sans-serif }
.stars dd {
  width: 54px; height: 52px; padding-top: 4px; background: #ffc928;
  clip-path: polygon(50% 0, 67% 28%, 100% 37%, 78% 64%, 81% 100%, 50% 85%, 19% 100%, 22% 64%, 0 37%, 33% 28%);
}
.grounded dd { width: 38px; height: 38px; background: var(--red); color: white; rotate: -4deg }

.archive { display: grid; grid-template-columns: repeat(30, 1fr); gap: 2px; margin-top: 4px; padding: 3px 0; border-block: 2px solid var(--ink) }
.archive button { min-width: 0; min-height: 26px; padding: 0; border: 2px solid transparent; background: var(--white); color: var(--ink); box-shadow: none; font: bold 13px/1 system-ui, sans-serif }
.archive .lucky { background: #ffd449 }
.archive .disaster { background: var(--red); color: white }
.archive button:disabled { background: none; font-weight: normal }
.archive [aria-current="page"] { border-color: var(--ink) }

.dateline { display: flex; flex-wrap: wrap; align-items: baseline; justify-content: space-between; gap: 0 20px; margin: 8px 0 }
.dateline h2 { margin: 0; font-size: 22px; font-weight: bold; outline: none }
.dateline p { flex: 1; margin: 0; font-style: italic }

.chooser {
  display: grid;
  grid-template: "scrape forecast forecast" auto "things spots spots" auto "things actions actions" 1fr;
  grid-template-columns: repeat(3, minmax(0, 1fr));
  gap: 8px var(--gutter);
}
.chooser .panel { grid-area: scrape; width: 100% }
.forecast { grid-area: forecast; cursor: crosshair }
.chooser .actions { grid-area: actions }
.chooser fieldset { display: grid; align-content: start; gap: 6px; min-width: 0; margin: 0; padding: 0; border: 0 }
.chooser legend { margin: 0 0 4px; padding: 0; font-size: 16px; font-weight: bold }
.things { grid-area: things }
.spots { grid-area: spots; grid-template-columns: repeat(4, minmax(0, 1fr)) }

/* An option's radio button is invisible, and covers its whole card. */
.option { position: relative; display: flex; align-items: center; gap: 8px; padding: 3px 8px; border: 2px solid #cfc3a8; background: var(--white); line-height: 1.25 }
.option input { position: absolute; inset: 0; width: 100%; height: 100%; margin: 0; opacity: 0; cursor: pointer }
.option b, .option small, .option strong, .kicker { display: block }
.option i { color: var(--red) }
.option small { color: var(--faint); font-size: 14px; font-weight: normal }
.option strong { margin: 3px 0; padding-left: 6px; border-left: 3px solid var(--red); color: var(--ink); font-size: 14px; font-weight: bold }
.option:hover { border-color: var(--ink) }
.option:has(:checked) { border-color: var(--ink); background: var(--yellow); box-shadow: 3px 3px 0 var(--ink) }
.option:has(:focus-visible) { outline: 3px solid var(--pencil); outline-offset: 2px }
.option:has(:disabled) { border: 2px dashed #cfc3a8; background: none; opacity: 1 }
.option:has(:disabled) :is(canvas, b) { opacity: 0.45; filter: grayscale(1) }
.option input:disabled { cursor: not-allowed }
.spots .option { align-items: start; padding: 6px 9px }
.kicker { color: var(--pencil); font: bold 11px/1.4 system-ui, sans-serif; letter-spacing: 0.08em; text-transform: uppercase }
.thing-icon { flex: none; width: 62px; height: 62px }

.actions { display: flex; flex-wrap: wrap; align-items: start; justify-content: end; gap: var(--gutter); padding-top: 4px }
.actions + .chooser { margin-top: var(--gutter) }
.actions button { min-height: 44px; padding: 0 16px; border: 2px solid var(--ink); background: var(--white); color: var(--ink); font-size: 16px }
.actions a { padding: 10px 4px; color: var(--pencil); font-weight: bold; line-height: 24px; text-align: end; text-decoration: underline }
.actions .primary { min-width: 176px; background: var(--red); color: white; box-shadow: 3px 3px 0 var(--ink); font-size: 19px; font-weight: bold }
.actions .primary:disabled { border-style: dashed; background: none; color: var(--faint); box-shadow: none; opacity: 1 }
.actions button:enabled:hover { filter: brightness(0.95) }

.standings { margin-top: 22px; padding: 10px 14px 12px; border: 3px solid var(--ink); background: var(--white) }
.standings h2 { margin: 0; font-size: 18px; font-weight: bold }
.standings ul { display: flex; flex-wrap: wrap; justify-content: center; gap: 6px 0; margin: 0; padding: 0 }
.standings li { display: flex; flex: 0 0 calc(100% / 9); flex-direction: column; align-items: center; margin: 0; font-size: 14px; line-height: 1.35; white-space: nowrap }
.face-icon { width: 62px; height: 62px }
.standings .count { min-width: 30px; padding: 0 4px; font: bold 15px/1.4 system-ui, sans-serif; text-align: center }
.owing .count { background: #ffd449 }
.grudge .count { background: var(--red); color: white }

.arrivals { margin-top: var(--gutter); padding: 10px 14px 14px; border: 3px solid var(--ink); background: #d5edf4 }
.arrivals h2 { margin: 0; font-size: 18px; font-weight: bold }
.arrivals p { margin: 0; font-style: italic }
.arrivals ul { display: grid; grid-template-columns: repeat(auto-fill, minmax(140px, 1fr)); gap: 8px; margin: 0; padding: 0 }
.arrivals li { display: flex; flex-direction: column; align-items: center; margin: 0; text-align: center; line-height: 1.25 }
.arrivals small { color: var(--ink); font-size: 14px }
.arrivals .kicker { letter-spacing: 0 }
.arrivals mark { margin-top: 4px; padding: 1px 7px; background: var(--red); color: white; font-size: 13px; font-weight: bold; rotate: -3deg }
.arrivals li:has(.offer) { grid-column: span 2 }
.offer { align-self: stretch; margin-top: 8px; padding: 6px; border: 2px dashed var(--pencil); background: var(--white); text-align: left }
.offer button { width: 100%; height: auto; min-height: 44px; padding: 4px 8px; border: 2px solid var(--ink); background: var(--yellow); color: var(--ink); font-size: 15px; font-weight: bold; line-height: 1.25; white-space: normal }
/* This leaves room above for the thing that the offer is about. */
#first-offer { scroll-margin-top: 160px }
.offer button:hover { filter: brightness(0.95) }
.arrivals .offer p { margin: 5px 2px 0; font-size: 14px; font-style: normal }

.gazette { max-width: 620px; margin: 32px auto 0; padding: 22px 28px; background: var(--white); box-shadow: 0 2px 12px #0003; rotate: -0.7deg }
.gazette .kicker { padding-bottom: 6px; border-bottom: 4px double var(--ink); color: var(--ink); font-size: 14px; text-align: center }
.gazette h2 { margin: 14px 0; font-size: 34px; font-weight: bold; line-height: 1.1; text-align: center }
.gazette .story { margin: 0 0 10px; font-size: 17px }
.gazette .actions { justify-content: center }

/* The link gets its own line before it would part the scrape's two buttons. */
@media (max-width: 920px) {
  .actions a { flex-basis: 100% }
}

@media (max-width: 720px) {
  .archive { grid-template-columns: repeat(10, 1fr) }
  .dateline p { flex-basis: 100%; order: 1 }
  .masthead { justify-content: center }
  .chooser { grid-template: "scrape" "things" "forecast" "spots" "actions" / minmax(0, 1fr) }
  .chooser .panel:not(.broad) { max-width: 420px; justify-self: center }
  .spots { grid-template-columns: repeat(2, minmax(0, 1fr)) }
  .actions button { flex-grow: 1 }
  .actions a { text-align: center }
  .arrivals li:has(.offer) { grid-column: 1 / -1 }
  .standings li { flex-basis: calc(100% / 3) }
  .tier { flex-direction: column; align-items: center }
  .panel { width: min(100%, 420px) }
  .panel.broad { width: 100% }
}

/* Forced colours drop the backgrounds and shadows that mark a choice. They also put a plate of the
   page's colour behind words, so words on any other ground have to opt out. */
@media (forced-colors: active) {
  .option:has(:checked), .archive [aria-current="page"] { forced-color-adjust: none; border-color: CanvasText; outline-color: CanvasText; background: Highlight; color: HighlightText; box-shadow: none }
  .option:has(:checked) * { border-color: currentColor; color: inherit }
  .arrivals mark { border: 2px solid; background: Canvas; color: CanvasText }

  /* The theme has its own colour for what's disabled, which fading would make unreadable. */
  button:disabled, .option:has(:disabled) b { opacity: 1; filter: none }
  .option:has(:disabled) :is(b, i) { color: GrayText }

  /* An icon is drawn in dark ink whatever the theme, so it brings its paper. */
  .thing-icon, .face-icon { forced-color-adjust: none; background: var(--white) }
}
