ol { padding: 0.35rem; border-radius: 16px; background: var(--tile); list-style: none }
li { margin: 0 }

button {
  display: grid;
  grid-template-columns: 2.5rem 1.5rem 1fr auto;
  gap: 0.7rem;
  place-items: center start;
  width: 100%;
  min-height: 2.4rem;
  padding: 0 0.75rem;
  border-radius: var(--radius);

  > :global(svg) { justify-self: center }
  &:hover { background: var(--counter) }
  &[aria-current="true"] { background: var(--counter); box-shadow: inset 0 0 0 2px var(--primary) }
}

time { color: var(--muted-foreground); font-variant-numeric: tabular-nums }
.wait { color: var(--muted-foreground) }
.wait strong { font-weight: normal }
