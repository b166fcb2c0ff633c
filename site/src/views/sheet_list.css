.sheet-list { grid-area: sheets; grid-template-columns: minmax(0, 1fr) }

.sheet-list :global(ul) { gap: 2px }
.sheet-list :global(li) { gap: 0; padding: 0; border: 0; background: none }

.sheet-row {
  display: flex;
  flex: 1;
  align-items: center;
  justify-content: start;
  gap: 0.5rem;
  width: 100%;
  padding: 5px;
  border-radius: 8px;
  line-height: 1.25;
  text-align: start;
}

.sheet-row[aria-pressed="true"] { background: #eadcbd; box-shadow: inset 0 0 0 2px var(--primary) }
.sheet-row small { display: block; color: #6f5d3f; font-size: 0.76rem }
.sheet-row .trouble { color: #b0261c; font-weight: 600 }

.thumbnail { flex: none; width: 4rem; height: 3rem; border-radius: 4px; box-shadow: 0 1px 3px #0006; transition: 0.2s }
.lifted .thumbnail { opacity: 0.45; rotate: -7deg; translate: -2px -2px }

.stack-buttons { display: flex; gap: 6px }
.stack-buttons button { flex: auto }

.cloths { display: grid; grid-template-columns: repeat(4, 1fr); gap: 7px }
.cloths svg { width: 100%; height: 100% }

@media (max-width: 860px) {
  .cloths { grid-template-columns: repeat(8, minmax(0, 3rem)) }
}
