.flitch { padding: 0.9rem 1.1rem }
.flitch header { display: flex; flex-wrap: wrap; align-items: center; gap: 0.4rem 1rem; margin-bottom: 0.8rem }
hgroup { margin-inline-end: auto; overflow-wrap: anywhere }
hgroup p { margin: 0; font-size: 0.82rem }

.leaves { --leaf-height: 7rem; display: grid; grid-template-columns: repeat(auto-fill, minmax(2.15rem, 1fr)); gap: 0.5rem 3px }
.leaves button { display: block; height: auto; padding: 0; border-radius: 2px; opacity: 1; transition: translate 0.15s }
.leaves button:hover:enabled { translate: 0 -4px }
