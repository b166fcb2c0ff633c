.cloth-card {
  position: relative;
  isolation: isolate;
  aspect-ratio: 4 / 3;
  overflow: hidden;
  border-radius: 2.3% / 3.06%;
  background: #d9cbb0;
  box-shadow: 0 3px 0 #cdbb98, 0 6px 0 #a8946f, 0 18px 40px #0008;
  user-select: none;
  -webkit-user-select: none;
}

.surface {
  position: absolute;
  inset: 0;
  width: 100%;
  height: 100%;
  touch-action: pinch-zoom;
  will-change: transform;
}

.cursor-aiming { cursor: crosshair }
.cursor-open { cursor: grab }
.cursor-closed { cursor: grabbing }

.binding, .binding-shadow, .binding-stitches { fill: none }
.binding { stroke: #f1e4c8; stroke-width: 26 }
.binding-shadow { stroke: #0003; stroke-width: 30 }
.binding-stitches { stroke: #b9553f; stroke-width: 1.8; stroke-dasharray: 8 6; stroke-linecap: round }
