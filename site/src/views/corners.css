.corners { display: flex; flex-wrap: wrap; gap: 0.2rem 1rem; margin-block: -0.5rem 0.5rem; font-size: 0.82rem }
.corners p { display: flex; align-items: center; gap: 0.3rem; min-width: 0; margin: 0; overflow-wrap: anywhere }
.corners button { flex: none }

/* Each end of the wall is described on its own side. */
.corners > :last-child { margin-inline-start: auto }
