svg { cursor: crosshair; outline-offset: -3px; -webkit-tap-highlight-color: transparent }
.strumming { cursor: pointer; touch-action: pan-x }

/* Shapes come and go under the pointer, so only the layer itself may be its target. */
svg :global(*) { pointer-events: none }
