.schematic { display: block; width: 100%; overflow: visible }
text { fill: currentColor; font: 700 12px var(--mono); text-anchor: middle; dominant-baseline: central }

.wire { color: #8497ac }
.wire line { stroke: currentColor; stroke-width: 1.5 }
.wire-route, .wire-changed { color: var(--tested) }
.wire-arrived { color: var(--passed) }
.wire-holding { color: var(--masking) }
.wire-route line { stroke-dasharray: 5 4 }
.wire-changed line, .wire-arrived line, .wire-holding line { stroke-width: 4 }
.wire-changed, .wire-arrived { filter: drop-shadow(0 0 5px color-mix(in srgb, currentColor 60%, transparent)) }

.wire .pulse { stroke: white; stroke-width: 2; stroke-dasharray: 4 16; animation: flow 600ms linear 8 }
@keyframes flow { to { stroke-dashoffset: -20 } }

.block rect { fill: #1d2b3a; stroke: #8497ac; stroke-width: 1.5; transition: fill 200ms, stroke 200ms }
.block text { font-size: 11px; text-transform: uppercase }
.source rect { fill: #303a45; stroke: none }
.source text { font-size: 13px }
.tested, .culprit { color: #1a1204 }
.tested rect { fill: var(--tested) }
.culprit rect { fill: var(--masking) }
.shut rect { fill: #5c1b27; stroke: var(--masking); stroke-width: 2.5; filter: drop-shadow(0 0 8px #ff4d6199) }

.lamps > rect { fill: #05090d; stroke: #53657a }
.caption { fill: var(--muted-foreground); font-size: 11px; font-weight: 400 }
.lamp rect { fill: #1d2b3a; transition: fill 200ms }
.lamp text { text-anchor: start }
.lit { color: #06263c }
.lit rect { fill: #a5dbff; filter: drop-shadow(0 0 6px #63b9f2) }

/* The diagram shrinks to fit a phone, so its words have to grow. */
@media (max-width: 520px) {
  .wire text, .block text { font-size: 15px }
}

/* A high-contrast theme leaves a drawing's colors alone, so this redraws it in the theme's two. */
@media (forced-colors: active) {
  .wire, .block, .lamp { color: CanvasText; filter: none }
  .wire-changed line, .wire-arrived line, .wire-holding line { stroke-width: 5 }
  .wire .pulse { stroke: Canvas }
  .block rect, .lamps rect, .lamps > rect { fill: Canvas; stroke: CanvasText; filter: none }
  .caption { fill: CanvasText }
  .tested rect { stroke-width: 4 }
  .culprit, .shut, .lit { color: Canvas }
  .culprit rect, .shut rect, .lit rect { fill: CanvasText }
}
