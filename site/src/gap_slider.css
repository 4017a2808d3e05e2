.slider { position: absolute; inset: -14px 0 0; cursor: ew-resize; touch-action: pan-y; user-select: none }
input { display: block; width: 100%; height: 100%; margin: 0; opacity: 0; pointer-events: none }
