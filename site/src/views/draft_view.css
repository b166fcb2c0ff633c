.draft { position: absolute; inset: 0; width: 100%; height: 100%; will-change: transform }
.hovering { opacity: 0.55 }

.chalk {
  fill: none;
  stroke: #fffd;
  stroke-width: 3;
  stroke-dasharray: 1 7;
  stroke-linecap: round;
}
