.wall-sheet { display: grid; grid-template-columns: minmax(0, 1fr) 18.5rem }
.drawing { padding: 0.9rem 1.2rem }
header { display: flex; flex-wrap: wrap; align-items: center; gap: 0.4rem; margin-bottom: 0.9rem }
hgroup { margin-inline-end: auto }
hgroup p { margin: 0; font-size: 0.82rem }
span.next { display: flex; align-items: center; gap: 0.35rem; padding-inline: 0.6rem; font-weight: 600 }
aside { border-inline-start: 1px solid var(--rule) }

@media (width < 58rem) {
  .wall-sheet { grid-template-columns: minmax(0, 1fr) }
  .drawing { padding-inline: 0.7rem }
  aside { border-inline-start: 0; border-top: 1px solid var(--rule) }
}

.face-button { position: absolute; inset: 0; display: flex; align-items: end; justify-content: center; width: 100%; height: 100%; padding: 0 0 0.4rem; border-radius: 0; cursor: pointer }
.face-button:is(:hover, :focus-visible, [aria-expanded=true]) { background: #ffffff1f; outline: 2px solid #ffd9a0; outline-offset: -2px }
.stage-tag { padding: 0 0.3rem; border-radius: 3px; background: #21150cc4; color: #fdf3e2; font-size: 0.66rem; line-height: 1.6 }
.stage-tag[data-stage=installed] { background: #25613aeb }
@container (width < 3.2rem) { .stage-tag { padding: 0.3rem 0; writing-mode: vertical-rl } }
