.gift {
  display: grid;
  grid-template: "header" auto "stage" minmax(0, 1fr) / minmax(0, 1fr);
  gap: 0.75rem;
  height: 100dvh;
  padding: 0.8rem 1.1rem 0;
}

.gift .stage { container-type: size; align-content: center }
.gift .stage > :global(.cloth-card) { width: min(100cqw, (100cqh - 3.6rem) * 4 / 3) }
.gift .hint { min-height: 0; font: italic 1.25rem var(--font-heading) }

.broken { position: absolute; inset: 0; width: min(26rem, 90%); height: fit-content; margin: auto; padding: 1.6rem }
.broken h1 { color: inherit }

@media (max-width: 860px) {
  .gift { padding: 0.6rem 0.6rem 0 }
}

/* A phone that's on its side has no height to spare for a header. */
@media (max-height: 480px) {
  .gift { grid-template: "stage header" minmax(0, 1fr) / minmax(0, 1fr) 10rem }
  .gift header { flex-direction: column; align-items: stretch }
  .gift .hint { margin-top: 0.7rem; font-size: 1rem }
  .gift .stage > :global(.cloth-card) { width: min(100cqw, (100cqh - 2.6rem) * 4 / 3) }
}
