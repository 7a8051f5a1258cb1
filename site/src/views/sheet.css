.wall-sheet { display: grid; grid-template-columns: minmax(0, 1fr) 18.5rem }
.drawing { padding: 0.9rem 1.2rem }
header { display: flex; flex-wrap: wrap; align-items: center; gap: 0.4rem; margin-bottom: 0.9rem }
hgroup { margin-inline-end: auto }
hgroup p { margin: 0; font-size: 0.82rem }
span.next { display: flex; align-items: center; gap: 0.35rem; padding-inline: 0.6rem; font-weight: 600 }
aside { border-inline-start: 1px solid var(--rule) }

@media (width < 58rem) {
  .wall-sheet { grid-template-columns: minmax(0, 1fr) }
  .drawing { padding-inline: 0.7rem }
  aside { border-inline-start: 0; border-top: 1px solid var(--rule) }
}
