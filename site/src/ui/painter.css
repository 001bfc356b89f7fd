/* A picture fills its parent, so the canvas's own size never affects the layout. */
canvas, .unpainted { position: absolute; inset: 0; width: 100%; height: 100%; border-radius: inherit }
.unpainted { display: grid; place-content: center; margin: 0; overflow: hidden; background: var(--panel) }
