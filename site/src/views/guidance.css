.guidance {
  position: absolute;
  top: 12px;
  right: 12px;
  max-width: min(240px, 34%);
  margin: 0;
  padding: 8px 11px;
  border-radius: 10px;
  background: rgb(255 252 246 / 0.92);
  font-size: 13px;
  line-height: 1.35;
  pointer-events: none;
}

.guidance.complaint { background: var(--trouble); color: white }

.guidance p { margin: 0 }
.guidance p + p { margin-top: 6px }

@media (width < 760px) {
  .guidance { top: 8px; right: 8px; max-width: calc(100% - 186px); padding: 5px 8px; font-size: 12px }
  p.guidance { top: 44px; max-width: calc(100% - 136px) }
}

@media (pointer: coarse) and (width < 760px) {
  p.guidance { top: 56px; max-width: calc(100% - 144px) }
}
