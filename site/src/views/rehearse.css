.player {
  display: grid;
  grid-template-columns: 6.5rem 1fr auto;
  gap: 1rem;
  align-items: center;

  input { width: 100%; min-width: 0 }
  output { font-variant-numeric: tabular-nums }
}
