.controls { position: absolute; right: 12px; bottom: 12px; display: flex; gap: 6px }
.primary { min-width: 124px; font-weight: 600 }
[aria-pressed="true"] { background: var(--gold); color: var(--ink) }

.time {
  position: absolute;
  top: 12px;
  left: 12px;
  margin: 0;
  padding: 2px 12px;
  border-radius: 10px;
  background: rgb(255 252 246 / 0.92);
  font: 700 26px/1.4 var(--font-heading);
  font-variant-numeric: tabular-nums lining-nums;
}

@media (width < 760px) {
  .controls { right: 8px; bottom: 8px }
}

@container (width < 475px) {
  .controls button { font-size: 14px }
}
