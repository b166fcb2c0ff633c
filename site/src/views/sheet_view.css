.sheet {
  position: absolute;
  inset: 0;
  width: 100%;
  height: 100%;
  will-change: transform;
}

.lip-shadow { fill: none; stroke: #140a1e; stroke-opacity: 0.1; stroke-linejoin: round }
