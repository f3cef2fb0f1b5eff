.stage-and-notes { grid-area: stage; display: flex; flex-direction: column; gap: 6px; min-height: 0 }
.stage { flex: 1; position: relative; border-radius: 16px; overflow: hidden; user-select: none; container-type: inline-size }
#room { position: absolute; inset: 6px 0; width: 100%; height: calc(100% - 12px); touch-action: none }
#room :global(.part) { cursor: grab }

.tools { position: absolute; display: flex; gap: 6px }
.history { top: 12px; left: 12px }
.handling { bottom: 12px; left: 12px }
.handling [aria-pressed="true"] { background: var(--gold); color: var(--ink) }
#room.dragging { cursor: grabbing }

@media (width < 760px) {
  .stage { padding: 84px 0 50px }
  #room { position: static; display: block; height: auto; max-height: 70dvh }
  .tools { gap: 4px }
  .history { top: 8px; left: 8px }
  .handling { bottom: 8px; left: 8px }
  .tools button:not(.icon) { padding-inline: 9px }
}

/* On a narrow stage, three tools only fit beside Run the day without their icons, and in smaller
   type than a touch screen's. */
@container (width < 475px) {
  .handling button { font-size: 14px }
  .handling button:not(:only-child) :global(svg) { display: none }
}

@container (width < 330px) {
  .handling button:not(:only-child) { padding-inline: 4px }
}

/* A touch screen's buttons are taller, so what's under them moves down. */
@media (pointer: coarse) and (width < 760px) {
  .stage { padding-block: 96px 56px }
}
