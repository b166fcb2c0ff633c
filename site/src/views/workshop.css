.workshop {
  display: grid;
  grid-template:
    "header header header" auto
    "tools stage sheets" minmax(0, 1fr) / 11.75rem minmax(0, 1fr) 13.25rem;
  gap: 0.75rem 1.1rem;
  align-items: start;
  height: 100dvh;
  min-height: 30rem;
  max-width: 110rem;
  margin: auto;
  padding: 0.8rem 1.1rem;
}

@media (max-width: 860px) {
  .workshop {
    grid-template: "header" "stage" "tools" "sheets" / minmax(0, 1fr);
    align-content: start;
    height: auto;
    padding: 0.6rem;
  }
}
