.outcome { padding: 0.7rem 0.9rem; border-radius: 8px; background: color-mix(in srgb, var(--tone) 11%, transparent) }
.outcome h3 { margin: 0 0 0.15rem; color: var(--tone); font-size: 1.05rem }
.outcome p { margin: 0; font-size: 0.86rem }
[data-weight=light] { --tone: var(--good) }
[data-weight=heavy] { --tone: var(--wary) }
[data-weight=impossible] { --tone: var(--bad) }

.flag { --flag: #f2b544; position: absolute; inset: 0; display: grid; align-items: end; overflow: hidden; border: 3px solid var(--flag); color: #2a1c12 }
.flag.damaged { --flag: #c93824; color: white; scroll-margin-bottom: 7rem }
.flag span { background: var(--flag); font-size: 0.68rem; font-weight: 650; text-align: center; white-space: nowrap }

.changes { display: flex; flex-wrap: wrap; justify-content: center; gap: 0.4rem; padding: 0; list-style: none; font-size: 0.84rem }
.changes li { margin: 0; padding: 0.15rem 0.6rem; border: 1px solid var(--rule); border-radius: 1rem }
.recall { font-size: 0.86rem; text-align: center }
@container (width < 3.2rem) { .flag span { justify-self: center; padding: 0.2rem 0; writing-mode: vertical-rl } }
