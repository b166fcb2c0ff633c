.sheet {
  position: absolute;
  inset: 0;
  width: 100%;
  height: 100%;
  will-change: transform;
}

.fold-shade { fill: #140a1e1c }
.fold-light { fill: #ffffff1c }
.lip-shadow { fill: none; stroke: #140a1e; stroke-opacity: 0.075; stroke-linejoin: round }

.runner { outline: none }
.halo { fill: #fff3; stroke: #fff; stroke-width: 4; opacity: 0 }
.runner:focus-visible .halo { opacity: 1; filter: drop-shadow(0 0 2px #000) }
