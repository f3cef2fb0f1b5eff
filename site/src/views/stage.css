.stage { position: relative; border-radius: 16px; overflow: hidden; user-select: none; container-type: inline-size }
#room { position: absolute; inset: 6px 0; width: 100%; height: calc(100% - 12px); touch-action: none }
#room :global(.part) { cursor: grab }

.guidance {
  position: absolute;
  top: 12px;
  right: 12px;
  max-width: min(240px, 34%);
  margin: 0;
  padding: 8px 11px;
  border-radius: 10px;
  background: rgb(255 252 246 / 0.92);
  font-size: 13px;
  line-height: 1.35;
  pointer-events: none;
}

.guidance.complaint { background: var(--trouble); color: white }

.tools { position: absolute; display: flex; gap: 6px }
.history { top: 12px; left: 12px }
.handling { bottom: 12px; left: 12px }
#room.dragging { cursor: grabbing }
.guidance p { margin: 0 }
.guidance p + p { margin-top: 6px }
