.toolbox { grid-area: tools }

.tools { display: grid; gap: 2px }
.tools button { justify-content: start; gap: 0.65rem; font-weight: 600 }
.tools button[aria-pressed="true"] { background: var(--primary); color: var(--primary-foreground) }

.threads { display: grid; grid-template-columns: repeat(5, 1fr); gap: 7px }

/* A swatch looks like the side of a spool. */
.threads .swatch {
  border-radius: 50%;
  background-image: repeating-linear-gradient(165deg, #0000 0 2px, #00000018 2px 3px);
}

.patches { display: grid; grid-template-columns: repeat(4, 1fr); gap: 6px }
.patches .swatch { background: #d8c9a8 }
.patches svg { width: 100%; height: 100% }

input { width: 100%; min-width: 0 }

.gauges { display: flex; width: 100% }
.gauges button { flex: 1; padding: 0 }
.dot { width: 5px; aspect-ratio: 1; border-radius: 50%; background: currentColor }
.dot-medium { width: 10px }
.dot-large { width: 17px }

@media (max-width: 860px) {
  .tools { grid-auto-flow: column; grid-auto-columns: 1fr }
  .tools button { flex-direction: column; gap: 2px; height: auto; padding: 0.45rem 0.2rem; font-size: 0.75rem }
  .patches { grid-template-columns: repeat(8, minmax(0, 3rem)) }
  .threads { grid-template-columns: repeat(10, minmax(0, 2.4rem)); gap: 5px }
}
