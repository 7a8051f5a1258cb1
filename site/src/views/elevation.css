.elevations { display: flex; align-items: end; justify-content: center; font-variant-numeric: tabular-nums }
.elevations > * { flex: none }
.joined .elevation { container: wall / inline-size }
@container wall (width < 6.5rem) { .dimension span { display: none } }

.wall-name {
  position: sticky; inset-inline: var(--fade-left, 0) var(--fade-right, 0); width: fit-content; max-width: 100%; margin: 0 auto; padding-inline: 0.3rem; overflow: hidden;
  font-size: 0.82rem; font-weight: 650; text-overflow: ellipsis; white-space: nowrap;
}

.corner {
  z-index: 1; display: flex; align-items: center; align-self: stretch; justify-content: center;
  background: repeating-linear-gradient(var(--foreground) 0 5px, #0000 5px 9px) center / 1px 100% no-repeat;
}
.corner span { padding-inline: 0.3rem; background: var(--paper); font-size: 0.7rem; font-weight: 650; line-height: 1.2; writing-mode: vertical-rl }

.dimension {
  display: flex; align-items: center; justify-content: center; gap: 0.5rem; height: 0.7rem;
  margin-block: 0.25rem 0.4rem; border-inline: 1px solid; color: var(--muted-foreground);
  font-size: 0.78rem; white-space: nowrap;
}
.dimension span { position: sticky; inset-inline: var(--fade-left, 0) var(--fade-right, 0); padding-inline: 0.2rem; background: var(--paper) }
.dimension::before, .dimension::after { content: ""; flex: 1; border-top: 1px solid }

.widths { display: flex; color: var(--muted-foreground); font-size: 0.7rem; text-align: center }
.widths span { flex-basis: 0; overflow: hidden }

.faces { display: flex; justify-content: space-between; gap: 1px; width: 100%; background: #2a1c12 }
.face {
  position: relative; container-type: inline-size;
  background: repeating-linear-gradient(135deg, var(--bare) 0 7px, var(--rule) 7px 8px);
}
.elevation .faces { outline: 1px solid #2a1c12; box-shadow: 0 8px 18px -10px #000a }

/* Wood is faint while it's only planned, dull once it's cut, and rich once it's finished. */
.wood { position: absolute; inset: 0 }
.wood::after { content: ""; position: absolute; inset: 0; background: #f8e2bd; opacity: var(--veil, 0.4); transition: opacity 0.5s }
[data-stage=cut] .wood::after { opacity: var(--veil, 0.12) }
:is([data-stage=finished], [data-stage=installed]) .wood::after {
  background: linear-gradient(#ffdfa8, transparent 40%, #1d0e04); opacity: 0.24;
}

.mark {
  position: absolute; top: 0.4rem; left: 50%; translate: -50% 0; padding: 0 0.35rem;
  border-radius: 3px; background: #fffaf0e6; color: #2a1c12; font-size: 0.72rem; font-weight: 650;
}
@container (width < 1.8rem) { .mark { display: none } }
