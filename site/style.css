@import "stet/look";

@palette { color: #1f5f9e; gray: cool }

/* Each part has one color, wherever it's shown. */
:root {
  --outer: light-dark(#2563b0, #7db2f2);
  --inner: light-dark(#0b7d6e, #4fcdb9);
  --ball: light-dark(#a55f06, #f0b25a);
  --in-range: light-dark(#8fd3a4, #2f7d4b);
}

.logo { width: 1.75rem; height: 1.75rem; flex: none }
.lobby { max-width: 28rem; padding-top: 9vh }
.lobby > hgroup { display: grid; justify-items: center; gap: .5rem; text-align: center }
.lobby .logo { width: 5rem; height: 5rem }
.lobby h1 { font-size: 1.25rem }
.lobby-title { font-size: 1.5rem; font-weight: 650; color: var(--foreground) }

.form-card { max-width: 36rem }
.field-row { display: grid; grid-template-columns: repeat(auto-fit, minmax(9rem, 1fr)); gap: 1rem; align-items: start }

.sign-in { width: 100%; max-width: 24rem; margin-inline: auto }
.signed-out { visibility: hidden }
.sign-in-again { width: 26rem; border: 0; background: none; box-shadow: none }
.sign-in-again[open] { display: grid; gap: 1rem }
.sign-in-again > .row { order: -1 }
.sign-in-again::backdrop { background: var(--background) }
fieldset[name=code] { display: contents }
.beside-fields { margin-top: 1.6rem }
.count-form { max-width: none }
.count-form [role=status]:empty { display: none }

.back { display: inline-flex; align-items: center; gap: .35rem; width: fit-content; text-decoration: none }

.model-header { align-items: end; border-bottom: 1px solid var(--border) }
.model-header hgroup { padding-bottom: .75rem }
.model-header .badge { margin-inline-start: .75rem; vertical-align: middle }
.model-header + .stats > div, .jobs + .stats > div { border-top: 0; padding-top: 0 }
.model-header + .jobs { margin-block: 0 1rem; border-top: 0; padding-top: 0 }
.sections { display: flex; gap: .25rem }
.sections a { padding: .7rem .9rem; margin-bottom: -1px; border-bottom: 2px solid transparent; color: var(--muted-foreground); font-weight: 550; text-decoration: none }
.sections a:hover { color: var(--foreground) }
.sections a[aria-current] { border-color: var(--primary-text); color: var(--primary-text) }

.part-outer { --part: var(--outer) }
.part-inner { --part: var(--inner) }
.part-ball { --part: var(--ball) }
.tag { display: inline-block; padding: .05em .45em; border-radius: .35em; background: color-mix(in srgb, var(--part) 12%, transparent); color: var(--part); font-weight: 650; text-decoration: none; white-space: nowrap }
a.tag:hover { text-decoration: underline }
.two-lines > span { white-space: nowrap }
.two-lines { display: grid; gap: .1rem; font-variant-numeric: tabular-nums }

.gauge { display: inline-flex; align-items: center; gap: .6rem; font-variant-numeric: tabular-nums; white-space: nowrap }
.gauge-track { position: relative; width: 6rem; height: .5rem; border-radius: .25rem; background: linear-gradient(to right, var(--border) 20%, var(--in-range) 20% 80%, var(--border) 80%); print-color-adjust: exact }
.gauge-needle { position: absolute; inset-block: -.25rem; width: 3px; translate: -50%; border-radius: 2px; background: currentColor }
@media (max-width: 60rem) { td .gauge-track { width: 3rem } }
.gauge.outside { color: var(--destructive) }

.leftovers { --column-width: 24rem }
.advice { display: grid; grid-template-columns: auto 1fr; gap: .6rem; padding: .75rem 1rem; border-radius: var(--radius); background: color-mix(in srgb, var(--ball) 12%, transparent) }
.advice svg { margin-top: .15rem; color: var(--ball) }
.unpaired > li { display: grid; grid-template-columns: 1fr auto; gap: .25rem 1rem; align-items: start; break-inside: avoid }
.unpaired p { grid-column: 1 / -1; font-size: .9em }

.line-buttons { display: grid; gap: .3rem; padding-block: .5rem }
dialog.work { width: 32rem }
.verdict { display: flex; flex-wrap: wrap; align-items: center; gap: .25rem 1rem; padding: .75rem 1rem; border-radius: var(--radius); background: var(--muted) }

.field-row.scrap { grid-template-columns: repeat(3, minmax(0, 1fr)); gap: .75rem }
.goes-back { display: block }
.goes-back ul { padding: 0; list-style: none }

@media print { .screen-only, .sections { display: none } }

.tags { display: inline-flex; gap: .3rem }
.jobs .tags { flex-wrap: wrap }
.looseness > span { display: flex; align-items: center; gap: .3em }

/* A warning may name hundreds of batches. */
.toast > :not(button) { max-height: 30vh; overflow-y: auto }

.first-steps .logo { width: 4rem; height: 4rem; margin-bottom: .75rem }
.model-cards { display: grid; grid-template-columns: repeat(auto-fill, minmax(min(19rem, 100%), 1fr)); gap: 1rem }
.model-card { display: grid; gap: .75rem; align-content: space-between; color: inherit; text-decoration: none; overflow-wrap: anywhere }
.model-card:hover { border-color: var(--primary) }
.model-card .figure strong { font-size: 2.25rem; line-height: 1; color: var(--primary-text) }
.card-notes { display: flex; flex-wrap: wrap; justify-content: space-between; gap: 0 1rem; font-size: .9em }
.share { height: .5rem; border-radius: .25rem; background: var(--border); overflow: hidden }
.share > span { display: block; height: 100%; background: var(--outer) }

.weeks { display: grid; grid-auto-flow: column; grid-auto-columns: minmax(0, 1fr); align-items: end; gap: 2%; padding: 0; list-style: none }
.weeks li { display: grid; justify-items: center; gap: .3rem; margin: 0; white-space: nowrap }
@media (max-width: 30rem) { .weeks small { width: min-content; white-space: normal; text-align: center } }
.weeks .bar { width: min(100%, 4.5rem); min-height: 2px; border-radius: .25rem .25rem 0 0; background: var(--outer); print-color-adjust: exact }

.pairing-map { width: 100%; max-width: 36rem; overflow: visible; font-size: 12px; break-inside: avoid }
.pairing-map .band { opacity: .3; stroke: var(--background); stroke-width: .5 }
.pairing-map .band:hover { opacity: .65 }
.pairing-map .whole { fill: none; stroke: var(--part) }
.pairing-map .paired { fill: var(--part) }
.pairing-map .part-outer { text-anchor: end }
.pairing-map .name { fill: var(--part); font-weight: 650 }
.pairing-map .tally { fill: var(--muted-foreground); font-size: 11px }
