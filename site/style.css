@import "stet/look";

/* Each view's own styles are beside it, in src/views. */
@palette { color: #8a4f22; gray: warm }

:root {
  --radius: 6px;
  --margin: max(clamp(0.6rem, 1.6vw, 1.5rem), 50vw - 48rem);
  --font-heading: "Iowan Old Style", "Palatino Linotype", Charter, "Bitstream Charter", Georgia, serif;
  --bench: light-dark(#f1eadd, #191511);
  --paper: light-dark(#fffdf8, #25201a);
  --tray: light-dark(#e7decd, #1f1a15);
  --rule: light-dark(#dccfb9, #3c3329);
  --bare: light-dark(#f1eee8, #4a4136);
  --good: light-dark(#2b6a3e, #86cf9a);
  --wary: light-dark(#875800, #e9bb5e);
  --bad: light-dark(#b0301f, #f59a8b);
}

html, body { background: var(--bench) }
main, .room { display: grid; grid-template-columns: minmax(0, 1fr); gap: 1rem; padding: 0 }
main { padding: 1rem var(--margin) 3rem }
.heading { display: flex; flex-wrap: wrap; align-items: baseline; gap: 0.25rem 0.9rem }
.heading p { margin: 0 auto 0 0 }
h2 { font-family: var(--font-heading); font-size: 1.3rem; overflow-wrap: anywhere }

.paper { border: 1px solid var(--rule); border-radius: 10px; background: var(--paper) }
.good { color: var(--good) }
.wary { color: var(--wary) }
.bad { color: var(--bad) }

.check { display: grid; gap: 0.5rem; padding: 0.9rem 1rem; font-size: 0.86rem; overflow-wrap: anywhere }
.check > * { margin-bottom: 0 }
.check + .check { border-top: 1px solid var(--rule) }
.check h3 { color: var(--muted-foreground); font-size: 0.72rem; letter-spacing: 0.07em; text-transform: uppercase }

dialog.roomy { width: min(52rem, 100vw - 1rem); max-width: none; background: var(--paper) }
dialog footer { display: flex; flex-wrap: wrap; justify-content: end; gap: 0.5rem }

/* A long preview scrolls under its buttons, so that focusing one doesn't scroll the preview away. */
dialog.roomy { padding-bottom: 0 }
dialog.roomy footer { position: sticky; bottom: 0; z-index: 2; padding-block: 0.6rem 1rem; background: var(--paper) }
:root:has(:modal) { overflow: hidden }

.fields { display: grid; grid-template-columns: repeat(auto-fit, minmax(9rem, 1fr)); align-items: start; gap: 0.75rem }
.fields > * { margin: 0 }
