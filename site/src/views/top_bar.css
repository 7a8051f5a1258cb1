.top-bar {
  display: flex; flex-wrap: wrap; align-items: center; gap: 0.25rem 2.5rem;
  padding: 0.55rem var(--margin); background: #2b1d13; color: #f7ecdb;
}
hgroup { display: grid; gap: 0; min-width: 0 }
hgroup p { margin: 0; color: #d3ac7c; font-size: 0.66rem; letter-spacing: 0.12em; text-transform: uppercase }
h1 { margin: 0; overflow: hidden; font-size: 1.3rem; line-height: 1.25; text-overflow: ellipsis; white-space: nowrap }
.tools { display: flex; gap: 0.15rem; margin-inline-start: auto }
.rooms { border: 0; box-shadow: none }

@media (width < 44rem) {
  .top-bar { column-gap: 0.5rem }
  hgroup { flex: 1 }
  .rooms { order: 1; width: 100% }
}
