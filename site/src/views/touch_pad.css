/* The part that sticks out is clipped, so it takes no presses itself. */
.touch-pad { position: absolute; inset: -20px; clip-path: inset(20px) }
