.confetti { position: fixed; inset: 0; overflow: hidden; pointer-events: none }

svg { position: absolute; top: -4rem; width: clamp(1.6rem, 3.4vw, 3rem); animation: fall ease-in both; --spin: 420deg }
svg:nth-child(odd) { --spin: -330deg }

@keyframes fall {
  to { transform: translateY(calc(100dvh + 6rem)) rotate(var(--spin)) }
}

@media (prefers-reduced-motion: reduce) {
  .confetti { display: none }
}
