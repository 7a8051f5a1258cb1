.ribbons { display: block; width: 100%; height: 2.6rem; fill: #b9854f; opacity: 0.3 }
.run-stack { display: flex; margin: 0 auto; padding: 0; list-style: none }
.run-stack li { container-type: inline-size; flex: 1; min-width: 0; margin: 0; padding-inline: 1px }
.elsewhere .slice, .elsewhere { opacity: 0.7 }

[data-fate=spare] { --fate: light-dark(#3f9c5c, #6fc88a) }
[data-fate=reserved] { --fate: light-dark(#5d86b8, #86abd9) }
[data-fate=cut] { --fate: var(--foreground) }
[data-fate=spent] { --fate: var(--bad) }

.leaf-tile { position: relative; display: grid; overflow: hidden; font-size: 0.68rem; line-height: 1.35; text-align: center; white-space: nowrap }
.slice { position: relative; height: var(--leaf-height, 3rem); overflow: hidden; border-radius: 2px }
.ordinal { margin-top: 2px; border-top: 3px solid var(--fate); color: var(--muted-foreground) }
.owner { min-height: 1lh }
@container (width < 0.85rem) { .ordinal, .owner { font-size: 0 } }
[data-fate=spent] .slice::after {
  content: ""; position: absolute; inset: 0;
  background: linear-gradient(to top right, #0000 47%, var(--bad) 48% 52%, #0000 53%), color-mix(in srgb, var(--paper) 75%, #0000);
}

.tally { display: flex; flex-wrap: wrap; gap: 0 0.55rem; margin: 0; padding: 0; list-style: none; color: var(--muted-foreground); font-size: 0.78rem }
.tally li { margin: 0 }
.tally li::before { content: ""; display: inline-block; width: 0.5rem; height: 3px; margin-inline-end: 0.2rem; background: var(--fate); vertical-align: middle }
