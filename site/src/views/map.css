.map {
  display: block;
  width: 100%;
  border-radius: var(--radius);
  cursor: crosshair;
  touch-action: none;
  user-select: none;
}
.map.tool-look { cursor: pointer }
.map:focus-visible { outline: 3px solid var(--primary); outline-offset: -3px }

.cursor { pointer-events: none }
.cursor > rect { fill: none; stroke: #fff; stroke-width: 2; stroke-dasharray: 5 4 }
.cursor.can-work > rect { fill: #ffffff40; stroke-dasharray: none }
.ghost-piece { opacity: 0.7 }
.ghost-piece > circle { fill: #f5e8c6; stroke: #a98f5a; stroke-width: 2 }
.ghost-piece > path { stroke: #b3261e; stroke-width: 6; stroke-linecap: round }
