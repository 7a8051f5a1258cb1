.walls { display: grid; grid-template-columns: 14rem minmax(0, 1fr); gap: 0.75rem }
.rail { display: flex; flex-direction: column; gap: 0.4rem; min-width: 0; max-height: 29rem }
.add { flex: none; border: 1px dashed color-mix(in srgb, currentColor 35%, transparent) }
.wall-panel { padding: 0 }

.wall-tabs { display: flex; flex-direction: column; gap: 0.25rem; overflow: auto; border: 0; box-shadow: none }
.wall-tabs :global([role=tab]) {
  flex: none; justify-content: start; gap: 0.6rem; height: auto; margin: 0; padding: 0.55rem;
  border: 1px solid transparent; border-radius: 9px; box-shadow: none; color: inherit; text-align: start;
}
.wall-tabs :global([role=tab]:hover) { background: var(--tray) }
.wall-tabs :global([role=tab][aria-selected=true]) { border-color: var(--rule); background: var(--paper) }

.thumbnail { display: flex; flex: none; width: 4rem; height: 2.5rem; overflow: hidden; border: 1px solid #2a1c12 }
.thumbnail :global(.faces) { height: 100% }
.caption { display: grid; min-width: 0; line-height: 1.35 }
.caption > * { overflow: hidden; text-overflow: ellipsis }
.caption small { font-size: 0.76rem; font-weight: normal; white-space: normal }
.neighbors { display: flex; align-items: center; gap: 0.25rem; color: var(--muted-foreground); font-size: 0.76rem; font-weight: normal }

@media (width < 75rem) {
  .walls { grid-template-columns: minmax(0, 1fr) }
  .rail, .wall-tabs { flex-direction: row; align-items: center }
  .rail { overflow-x: auto }
  .wall-tabs { flex: none; max-width: none }
}
