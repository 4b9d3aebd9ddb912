@import "stet/look";

@palette { color: #c9351f; gray: warm }

/* The page is a sheet of newsprint, so it has no dark mode. */
:root {
  --ink: #26212b;
  --paper: #f7efdc;
  --white: #fffdf6;
  --yellow: #ffe98f;
  --pencil: #24679e;
  --red: #c9351f;
  --faint: #675e55;
  --gutter: 12px;
  --radius: 3px;
  --font-sans: Georgia, "Liberation Serif", "Times New Roman", serif;
  --font-heading: var(--font-sans);
  --font-size: 16px;
}

html, body, main { background: var(--paper); color: var(--ink) }
main { max-width: 1136px; margin: 0 auto; padding: 10px 16px 48px }

.masthead { display: flex; flex-wrap: wrap; align-items: center; justify-content: space-between; gap: 4px 24px }
.masthead h1 { margin: 0; width: min(100%, 520px) }
.masthead canvas { display: block; width: 100% }

/* A row holds three panels, and a broad panel takes the room of two. */
.tier { display: flex; justify-content: center; align-items: start; gap: var(--gutter); margin-bottom: var(--gutter) }
.panel { display: block; width: calc((100% - 2 * var(--gutter)) / 3); aspect-ratio: 360 / 300 }
.panel.broad { width: calc((200% - var(--gutter)) / 3); aspect-ratio: 732 / 300 }
.panel.broad:only-child { width: 100% }

.aside { margin: 0 0 var(--gutter); text-align: center; font-style: italic }

@media (max-width: 720px) {
  .tier { flex-direction: column; align-items: center }
  .panel { width: min(100%, 420px) }
  .panel.broad { width: 100% }
}
