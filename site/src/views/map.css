.map {
  display: block;
  width: 100%;
  border-radius: var(--radius);
  cursor: crosshair;
  touch-action: none;
  user-select: none;
}
.map.tool-look { cursor: pointer }
.map:focus { outline: none }
.map:focus-visible { outline: 3px solid var(--primary); outline-offset: -3px }

.inspected { fill: none; stroke: #3d2d20; stroke-width: 2.5 }

.cursor { pointer-events: none }
.cursor > rect { fill: none; stroke: #fff; stroke-width: 2; stroke-dasharray: 5 4 }
.cursor.can-work > rect { fill: #ffffff40; stroke-dasharray: none }
.ghost-piece { opacity: 0.7 }
.ghost-piece > circle { fill: #f5e8c6; stroke: #a98f5a; stroke-width: 2 }
.ghost-piece > path { stroke: #b3261e; stroke-width: 6; stroke-linecap: round }

.cut-off circle { fill: #fff; stroke: #b3261e; stroke-width: 1.5 }
.cut-off text { fill: #b3261e; font: 800 12px var(--font-sans); text-anchor: middle }

.ford-hint circle { fill: #ffffff66; stroke: #fff; stroke-width: 3 }
.ford-hint path { fill: #3d2d20 }
.ford-hint text { fill: #fff; font: 600 14px var(--font-sans); text-anchor: middle }

@media (prefers-reduced-motion: no-preference) {
  .rising { animation: rise 0.35s cubic-bezier(0.3, 1.6, 0.6, 1) }
  .ford-hint circle { animation: beckon 0.9s ease-in-out infinite alternate }
}

@keyframes rise { from { transform: translateY(8px) scale(0.5) } }
@keyframes beckon { from { transform: scale(0.7) } }
