.picture { position: absolute; inset: 0; width: 100%; height: 100%; overflow: visible; pointer-events: none }
path, rect { vector-effect: non-scaling-stroke; stroke-linejoin: round }

.stratum { fill: none; stroke-linejoin: bevel; transition: stroke 2s }
.stratum.outer { stroke: #ffffff06; stroke-width: calc(var(--rim) * 6) }
.stratum.middle { stroke: #ffffff0a; stroke-width: calc(var(--rim) * 3) }
.stratum.inner { stroke: #39425c; stroke-width: var(--rim) }

.air-middle { stop-color: #0d2440; transition: stop-color 2s }
.air-edge { stop-color: #050b18; transition: stop-color 2s }

.cell { fill: #9fd8ff; fill-opacity: 0.045; transition: fill-opacity 0.15s, opacity 1s }
.cell.ice { fill-opacity: 0.24 }
.cell.maybe { fill-opacity: 0.1; stroke: #9fd8ff55; stroke-dasharray: 3 4 }

.layer, .ghost-spike { transition: scale var(--growth-time, 0.18s) ease-out }
.body { fill: var(--winter); stroke: #ffffff80; stroke-width: 0.75 }
.facet { fill: #1b4f9c; opacity: 0.3 }
.ghost-spike { fill: #9fd8ff14; stroke: #bfe6ffa0; stroke-dasharray: 4 4 }

.pillar { fill: var(--winter); stroke: #ffffffb0; opacity: 0; scale: 0.3 1; transition: opacity 0.3s, scale 0.4s }
.pillar.winter-first { fill: #b5e4ff }
.pillar.joined { opacity: 0.72; scale: 1 1 }

.known-pillar { fill: var(--winter); fill-opacity: 0.04; stroke: var(--winter); stroke-dasharray: 2 5; opacity: 0.55; transition: opacity 0.3s }
.known-pillar.due { fill-opacity: 0.1; opacity: 1 }
.known-pillar.joined { opacity: 0 }

.made-up { stroke: var(--lamp); stroke-width: 1.5; stroke-dasharray: 4 3 }
.stripe { fill: #14305a }
.stripe.pale { fill: #bfe9ff80 }

/* A solved cave lights up, and its cells fade so that the ice stands alone. */
.lit { --growth-time: 0.55s }
.lit .air-middle { stop-color: #1a7f9c }
.lit .air-edge { stop-color: #171a55 }
.lit .stratum.inner { stroke: #6a86c0 }
.lit .stratum.middle { stroke: #6fd3f51c }
.lit .stratum.outer { stroke: #a59bff12 }
.lit .cell { opacity: 0.22 }
.lit .known-pillar { opacity: 0 }

.speck { stroke: #fff; stroke-linecap: round; opacity: 0.5; animation: drift 6s linear infinite }
@keyframes drift {
  from { opacity: 0; translate: 0 -30px }
  50% { opacity: 0.9 }
  to { opacity: 0; translate: 10px 40px }
}
