h2 { margin: 0; font-size: 22px; font-weight: 500 }
h3 { margin: 16px 0 0; font: 500 14px var(--font-sans) }
.preview { position: relative; height: min(220px, 42vw, 25dvh); margin: 12px auto 0; border-radius: 4px }
.sizes { display: flex; flex-wrap: wrap; gap: 6px; margin-top: 6px }
.sizes button { flex: 1; padding-inline: 6px; white-space: nowrap }
.options { display: flex; flex-wrap: wrap; align-items: center; justify-content: space-between; gap: 6px 12px; margin-top: 8px }
.options label { display: flex; align-items: center; gap: 8px; font-weight: 400; white-space: nowrap }
#from-picture { width: 5em }
.house { margin-top: 6px }

/* In a short window the rest scrolls, and what's happening stays in sight. */
footer { position: sticky; bottom: 0; display: flex; flex-wrap: wrap; align-items: center; gap: 0 12px; margin-top: 16px; padding-block: 10px; border-top: 1px solid var(--line); background: inherit }

footer p { flex: 1; margin: 0 }
footer .reached { flex-basis: 100%; font-variant-numeric: tabular-nums }
progress { flex: 3; min-width: 0 }
