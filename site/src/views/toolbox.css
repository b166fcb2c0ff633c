.toolbox { grid-area: tools }

.tools { display: grid; gap: 2px }
.tools button { justify-content: start; gap: 0.65rem; font-weight: 600 }
.tools button[aria-pressed="true"] { background: var(--primary); color: var(--primary-foreground) }

.threads { display: grid; grid-template-columns: repeat(5, 1fr); gap: 7px }

/* A swatch looks like the side of a spool. */
.threads .swatch {
  border-radius: 50%;
  background-image: repeating-linear-gradient(165deg, #0000 0 2px, #00000018 2px 3px);
}

@media (max-width: 860px) {
  .tools { grid-auto-flow: column; grid-auto-columns: 1fr }
  .tools button { flex-direction: column; gap: 2px; height: auto; padding: 0.45rem 0; font-size: 0.8rem }
  .threads { grid-template-columns: repeat(10, minmax(0, 2.4rem)); gap: 5px }
}
