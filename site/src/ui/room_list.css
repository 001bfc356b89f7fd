.rooms { display: grid; grid-template-columns: repeat(6, minmax(0, 1fr)); gap: 6px }
.rooms :global([role="tablist"]) { display: contents }
.rooms :global([role="tab"]), .add { display: block; height: auto; margin: 0; padding: 0; border: 0; background: none; box-shadow: none }

.thumbnail { position: relative; display: grid; place-items: center; aspect-ratio: 4 / 3; border-radius: 3px }
.title { display: block; margin-top: 3px; overflow: hidden; font-size: 11px; text-align: center; text-overflow: ellipsis; white-space: nowrap }
:global([aria-selected="true"]) .thumbnail { outline: 2px solid var(--brass); outline-offset: 1px }
.add { color: var(--muted-foreground) }
.add .thumbnail { border: 1px dashed currentColor }

.swatch { width: 30px; height: 30px; padding: 0; border-radius: 50% }
.swatch[aria-pressed="true"] { box-shadow: 0 0 0 2px var(--panel), 0 0 0 4px var(--brass) }
