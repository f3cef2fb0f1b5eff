.stage { position: relative; border-radius: 16px; overflow: hidden; user-select: none; container-type: inline-size }
#room { position: absolute; inset: 6px 0; width: 100%; height: calc(100% - 12px); touch-action: none }
#room :global(.part) { cursor: grab }

.tools { position: absolute; display: flex; gap: 6px }
.history { top: 12px; left: 12px }
.handling { bottom: 12px; left: 12px }
#room.dragging { cursor: grabbing }
