#stage {
  --gutter: calc(14cqw + 106cqw * var(--share, 0));
  position: relative;
  overflow: clip;
  container-type: inline-size;
  background: var(--snow);
  box-shadow: 6px 6px 0 #22263b26;
  outline: 0;
}

/* The page scrolls to this. It's as much of the panel as the window has room for, from the caption down. */
#stage-view {
  position: absolute;
  inset: 0 0 auto;
  height: min(100%, 100dvh);
  scroll-margin-block: clamp(0px, (100dvh - 75cqw) / 2, 12px);
  animation: none;
  pointer-events: none;
}

.behind { position: absolute; inset: 0 100% 0 auto; display: grid; grid-template-columns: 100cqw var(--gutter) }

.gutter {
  display: grid;
  place-items: center;
  color: var(--red);
  font: italic 700 calc(4cqw + 12cqw * var(--share, 0)) / 1 var(--font-serif);
  text-align: center;
}

@media (prefers-reduced-motion: no-preference) {
  .sliding > :global(*) { animation: slide var(--slide-time) both }
}

/* It slows while the gutter is in the middle, so that the gap can be read. */
@keyframes slide {
  0% { translate: calc(100cqw + var(--gutter)); animation-timing-function: cubic-bezier(0.5, 0, 0.6, 0.95) }
  50% { translate: calc(50cqw + var(--gutter) / 2); animation-timing-function: cubic-bezier(0.4, 0.05, 0.3, 1) }
  100% { translate: 0 }
}
