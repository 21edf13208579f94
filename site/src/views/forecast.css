.setting {
  display: grid;
  grid-template-columns: 6.25rem 1fr;
  gap: 0.5rem;
  align-items: center;

  .segmented, input { width: 100% }
  button { flex: 1 }
}

.alert { margin: 0.5rem 0 0; text-align: start }

@media (width < 22.5rem) {
  .setting button { padding-inline: 0.2rem }
}
