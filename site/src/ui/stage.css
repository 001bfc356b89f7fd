.stage { display: grid; grid-template: minmax(0, 1fr) auto / minmax(0, 1fr); gap: 12px; padding: 16px 20px 12px; background: radial-gradient(ellipse at 50% 40%, #2b2331, var(--night) 75%) }
.theater { container-type: size; display: grid; place-items: center }

.screen { position: relative; width: min(100cqw, 100cqh * var(--ratio)); aspect-ratio: var(--ratio); border-radius: 4px; box-shadow: 0 12px 40px #000a }
.format-classic { --ratio: 4 / 3 }
.format-wide { --ratio: 16 / 9 }
.format-square { --ratio: 1 }
.format-tall { --ratio: 9 / 16 }

.console { position: relative; display: flex; align-items: center; gap: 28px; width: min(100%, 780px); margin-inline: auto }
.transport { display: grid; grid-template-columns: minmax(0, 1fr); flex: 1; gap: 6px; min-width: 0 }

.route { display: flex; flex-wrap: wrap; align-items: baseline; gap: 0 12px; margin: 0; color: var(--muted-foreground); overflow-wrap: anywhere }
.route strong { color: var(--foreground); font: 500 18px/1.4 var(--font-heading) }

.timeline, .filming { display: flex; align-items: center; gap: 16px }
.timeline input, .filming label { flex: 1; min-width: 0 }
.filming { flex-wrap: wrap; row-gap: 6px }
.filming label { flex-basis: 180px }
.filming select { flex: none; width: auto }
.play { flex: none; width: 38px; height: 38px; border-radius: 50%; color: var(--brass) }
.counter { flex: none; min-width: 76px; text-align: end; color: var(--muted-foreground); font-variant-numeric: tabular-nums }

@media (max-width: 860px) {
  .stage { grid-template-rows: min(75vw, 70dvh) auto; padding: 8px 12px 12px }
  .console, .timeline, .filming { gap: 8px }
}
