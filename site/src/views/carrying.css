.carried {
  position: fixed;
  z-index: 10;
  display: flex;
  align-items: center;
  gap: 6px;
  padding: 6px 12px;
  translate: -50% -120%;
  box-shadow: 0 8px 24px rgb(0 0 0 / 0.25);
  font-weight: 600;
  white-space: nowrap;
  pointer-events: none;
}
