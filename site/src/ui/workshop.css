.workshop { display: grid; grid-template-columns: minmax(0, 1fr); grid-auto-rows: max-content; gap: 10px; padding: 12px 18px 16px; overflow: hidden auto; background: var(--panel) }
.bench { display: grid; grid-template-columns: minmax(0, 1fr); gap: 10px; margin: 0; padding: 0 }

.catalog { display: grid; grid-template-columns: repeat(6, minmax(0, 1fr)); gap: 4px }
.catalog button { flex-direction: column; gap: 2px; height: auto; min-width: 0; padding: 6px 0 4px; font-size: 11px; font-weight: 400 }
.catalog :global(svg) { width: 18px; height: 18px; color: var(--brass) }
