.scroller { flex: none; min-width: 0 }
.pages { display: flex; justify-content: space-between; gap: 0.4rem; margin-bottom: 0.4rem }
.pages :disabled { visibility: hidden }
@media (width < 23rem) { .pages button { gap: 0; padding-inline: 0.3rem } }

/* The picture fades out on a side where it goes on. */
.window {
  padding: 2px; overflow-x: auto;
  mask-image: linear-gradient(90deg, #0000, #000 var(--fade-left, 0px) calc(100% - var(--fade-right, 0px)), #0000);
}
.more-left { --fade-left: 1.5rem }
.more-right { --fade-right: 1.5rem }
