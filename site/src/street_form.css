.lot {
  display: flex;
  align-items: center;
  gap: 12px;
  font: 1rem var(--font-heading);
  --portrait-size: 28px;
}
