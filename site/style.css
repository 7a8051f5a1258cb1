@import "stet/look";

/* Each view's own styles are beside it, in src/views. */
@palette { color: #8a4f22; gray: warm }

:root {
  --radius: 6px;
  --margin: max(clamp(0.6rem, 1.6vw, 1.5rem), 50vw - 48rem);
  --font-heading: "Iowan Old Style", "Palatino Linotype", Charter, "Bitstream Charter", Georgia, serif;
  --bench: light-dark(#f1eadd, #191511);
  --paper: light-dark(#fffdf8, #25201a);
  --tray: light-dark(#e7decd, #1f1a15);
  --rule: light-dark(#dccfb9, #3c3329);
  --good: light-dark(#2b6a3e, #86cf9a);
  --wary: light-dark(#875800, #e9bb5e);
  --bad: light-dark(#b0301f, #f59a8b);
}

body { background: var(--bench) }
main { display: grid; grid-template-columns: minmax(0, 1fr); gap: 1.1rem; padding: 1rem var(--margin) 3rem }
h2 { font-family: var(--font-heading); font-size: 1.3rem; overflow-wrap: anywhere }
