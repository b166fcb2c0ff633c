.gift {
  display: grid;
  grid-template: "header" auto "stage" minmax(0, 1fr) / minmax(0, 1fr);
  gap: 0.75rem;
  height: 100dvh;
  padding: 0.8rem 1.1rem 0;
}

.gift .stage { container-type: size; align-content: center }
.gift .stage > :global(.cloth-card) { width: min(100cqw, (100cqh - 3.6rem) * 4 / 3) }
.gift .hint { min-height: 0; font: italic 1.25rem var(--font-heading) }

/* The card is centered with its hint, so a hint that wraps mustn't take more room. */
.gift:not(.with-message) .hint { height: 1lh }

/* It's as wide when it reads Stop, so that nothing else moves under the finger that pressed it. */
.open-for-me { min-width: min(10.5em, 100%) }

/* The message lengthens the page, so that the card doesn't move under the hand that finds it. */
.gift.with-message { height: auto; min-height: 100dvh }
.gift.with-message .stage { container-type: normal; align-content: start }
.gift.with-message .stage > :global(.cloth-card) { width: min(100%, (100dvh - 12.5rem) * 4 / 3) }

.transcript {
  width: fit-content;
  max-width: min(100%, 44rem);
  margin: 0.6rem auto 0.8rem;
  padding: 0.6rem 1.1rem;
  border-radius: 12px;
  background: var(--paper);
  font: 1.15rem/1.4 var(--font-heading);
  text-align: center;
  white-space: pre-wrap;
  overflow-wrap: anywhere;
  unicode-bidi: plaintext;
}

.broken { position: absolute; inset: 0; width: min(26rem, 90%); height: fit-content; margin: auto; padding: 1.6rem }
.broken h1 { color: inherit }

/* In a narrow window, most of the room that's kept for a scroll bar comes out of the padding. */
@media (max-width: 860px) {
  .gift { padding: 0.6rem max(0.25rem, 0.6rem - (100vw - 100%) / 2) 0 }
}

/* A button that doesn't fit beside the title goes under the others. */
@media (min-width: 601px) and (min-height: 481px) {
  .gift header { justify-content: end }
}

@media (max-height: 480px) {
  .gift .hint { margin-top: 0.7rem; font-size: 1rem }
}

/* A phone that's on its side has no height to spare for a header. */
@media (max-height: 480px) and (min-aspect-ratio: 6 / 5) {
  .gift { grid-template: "stage header" minmax(0, 1fr) / minmax(0, 1fr) 10rem }
  .gift header { flex-flow: column; align-items: stretch; justify-content: start }
  .gift header h1 { flex-basis: auto }
  .gift .stage > :global(.cloth-card) { width: min(100cqw, (100cqh - 2.6rem) * 4 / 3) }
  .gift.with-message .stage > :global(.cloth-card) { width: min(100%, (100dvh - 6.5rem) * 4 / 3) }
}
