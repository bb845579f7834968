.stage :global(.zoomable-frame) { border-radius: var(--radius); background: none }

/* The frame leaves its glide on after a zoom button, and the map would lag behind the fingers. */
.stage.pinched :global(.zoomable-picture) { transition: none }

/* The map may be all that shows of a magnified page, so two fingers have to be able to leave it. */
.stage.magnified :global(:is(.zoomable-frame, .zoomable-picture, .map)) { touch-action: pinch-zoom }

/* The buttons would cover squares that can be built on, so they're hidden or moved below. */
@media (min-width: 60.01rem) {
  .stage:not(.zoomed) :global(.zoomable-buttons), small { display: none }
}

@media (max-width: 60rem) {
  .stage :global(.zoomable-buttons) { inset: calc(100% + 0.3rem) 0 auto auto }
  small { display: block; margin-top: 0.3rem; line-height: 2rem }
}
