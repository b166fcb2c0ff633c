.tapes { fill: none; stroke-linejoin: round }
.tape-shadow { stroke: #0003 }
.tape-cord { stroke: #00000038; stroke-width: 21 }
.tape-stitches { stroke: #fffc; stroke-width: 1.5; stroke-linecap: round }

.tooth, .stop, .runner-body, .runner-bridge, .tab-plate {
  fill: url(#brass);
  stroke: #553610;
  stroke-width: 0.7;
  stroke-linejoin: round;
}

.runner-body, .runner-bridge, .tab-plate { stroke-width: 1.3 }
.runner-bridge, .tab-plate { fill: url(#polished) }
.tab { fill-rule: evenodd; transition: rotate 0.45s cubic-bezier(0.3, 1.8, 0.5, 1) }
:global(.held) .tab { transition: none }
.tab-shadow { fill: #0005 }
.tab-grip { stroke: #8a6020; stroke-width: 1.4; stroke-linecap: round }

/* In a friend's card, a slider that's ready to be pulled twitches now and then. */
@media (prefers-reduced-motion: no-preference) {
  :global(.gift .waiting) .twitch { animation: twitch 3s ease-in-out infinite }
}

@keyframes twitch {
  0%, 70%, 100% { transform: rotate(0) }
  77%, 89% { transform: rotate(-16deg) }
  83%, 95% { transform: rotate(8deg) }
}
