.measure { display: grid; grid-template-columns: minmax(0, 1fr) auto; align-items: end; gap: 0.4rem }
.measure > * { align-self: end; margin: 0 }
.remedies { display: flex; flex-wrap: wrap; gap: 0.4rem }
.verdict { font-weight: 600 }

.gauge {
  position: relative; display: flex; justify-content: space-between; margin-top: 0.4rem; padding-top: 1.05rem;
  color: var(--muted-foreground); font-size: 0.68rem;
  background:
    repeating-linear-gradient(90deg, #8888 0 1px, #0000 1px calc(100% / 24)) 0 0 / 100% 0.4rem no-repeat,
    linear-gradient(90deg, var(--tray) 33.3%, #5cb57899 0 66.7%, var(--tray) 0) 0 0 / 100% 0.9rem no-repeat;
}
.needle { position: absolute; top: -0.25rem; width: 3px; height: 1.3rem; translate: -50% 0; border-radius: 2px; background: var(--foreground) }
@media (prefers-reduced-motion: no-preference) { .needle { transition: left 0.4s } }
