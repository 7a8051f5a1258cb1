.heading { margin-bottom: 0.6rem }
.stages { display: grid; grid-template-columns: repeat(6, minmax(12.2rem, 1fr)); gap: 0.5rem; overflow-x: auto; outline: none; position: relative }
.stage { display: flex; flex-direction: column; padding: 0.4rem; border-radius: 10px; background: var(--tray) }
h3 { display: flex; justify-content: space-between; padding: 0.25rem 0.35rem 0.5rem; font-size: 0.74rem; letter-spacing: 0.07em; text-transform: uppercase }
.count { color: var(--muted-foreground) }

.cards { flex: 1; align-content: start; gap: 0.35rem; min-height: 5rem }
.cards > :global(li) { gap: 0.1rem; padding: 0.35rem 0.35rem 0.35rem 0; border: 1px solid var(--rule); border-radius: 7px; background: var(--paper) }

.more { position: absolute; inset-block-start: -0.2rem; inset-inline-end: -0.2rem }
.panel-card { position: relative; display: flex; flex: 1; gap: 0.45rem; min-width: 0 }
.swatch {
  position: relative; flex: none; width: 1.2rem; margin-inline-start: -0.3rem; overflow: hidden; border-radius: 2px;
  background: repeating-linear-gradient(135deg, var(--bare) 0 4px, var(--rule) 4px 5px);
}
.facts { display: grid; flex: 1; justify-items: start; gap: 0.1rem; min-width: 0; line-height: 1.25 }
.title { display: flex; flex-wrap: wrap; align-items: baseline; gap: 0 0.4rem }
.leaf-number, small { color: var(--muted-foreground); font-size: 0.76rem }
.facts button { height: 1.5rem; min-height: 0; padding-inline: 0.5rem; font-size: 0.76rem }
.hold, .done { display: flex; align-items: center; gap: 0.25rem; min-height: 1.5rem; font-size: 0.74rem }
.hold { color: var(--wary) }
.misfit { color: var(--bad) }
.done { color: var(--good) }
@media (pointer: coarse) { .facts button { height: 2.2rem } }
