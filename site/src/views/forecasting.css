.forecast-switch {
  position: absolute;
  top: 50px;
  left: 12px;
  display: flex;
  align-items: center;
  gap: 6px;
  height: 32px;
  padding: 0 10px 0 8px;
  border-radius: 10px;
  background: var(--sheet);
  box-shadow: 0 1px 2px rgb(0 0 0 / 0.15);
  font-weight: 500;
  cursor: pointer;
}

@media (width < 760px) {
  .forecast-switch { top: 44px; left: 8px }
}
