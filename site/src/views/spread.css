.spread { flex: none; padding: 2px; overflow-x: auto }

/* A preview shows every leaf in its true color, so that the match can be judged by eye. */
.preview { --veil: 0 }
