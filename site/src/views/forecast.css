.figures {
  display: grid;
  grid-template-columns: 1.3fr 1fr 1fr;
  margin: 0;
  padding: 0.6rem 0;
  border-radius: 16px;
  background: var(--tile);
  text-align: center;

  dt { color: var(--muted-foreground); font-size: 0.8rem }
  dd { margin: 0; font: 700 1.5rem var(--font-heading); font-variant-numeric: lining-nums }
}

.setting {
  display: grid;
  grid-template-columns: 5.5rem 1fr;
  gap: 0.5rem;
  align-items: center;

  .segmented, input { width: 100% }
  button { flex: 1 }
}

.alert { margin: 0.5rem 0 0; text-align: start }
