.chart { padding: 1.6rem 0.9rem 0 2.9rem; font-size: 0.75rem }
.plot { position: relative; height: 15.5rem; cursor: ew-resize; touch-action: pan-y; user-select: none }
.plot > * { position: absolute; pointer-events: none }

svg { inset: 0; width: 100%; height: 100%; overflow: visible }
polygon { fill: var(--side); opacity: 0.2 }
line { stroke: var(--foreground); vector-effect: non-scaling-stroke }
.lead { stroke-width: 2.5; stroke-linecap: round }
.ghost-line { stroke-dasharray: 5 4; opacity: 0.55 }

.lead-tick { inset-inline: 0; border-top: 1px solid color-mix(in srgb, var(--border) 60%, transparent) }
.lead-tick span { position: absolute; right: calc(100% + 0.5rem); translate: 0 -50% }
.quantity-tick { top: calc(100% + 0.3rem); translate: -50% }
.lead-tick, .quantity-tick { color: var(--muted-foreground) }

.band { inset-block: 0; background: var(--range-wash) }
.mark { inset-block: 0; border-left: 1px dashed var(--muted-foreground) }
.mark span { position: absolute; left: 0; padding: 0.1rem 0.4rem; white-space: nowrap }
.mark.leftward span { right: 0; left: auto }
.estimate { z-index: 1 }
.estimate span { bottom: 0; background: color-mix(in srgb, var(--sheet) 85%, transparent) }
.break-even { top: -1.4rem; border-left: 2px solid var(--highlight) }
.break-even span { background: var(--highlight-wash); color: var(--highlight); font-weight: 700 }

.zone {
  left: 0;
  max-width: 42%;
  margin: 0.25rem;
  padding: 0.15rem 0.4rem;
  border-radius: 4px;
  background: color-mix(in srgb, var(--sheet) 80%, transparent);
  line-height: 1.2;
  overflow-wrap: anywhere;
}

.zone.upper { translate: 0 calc(-100% - 0.5rem) }
.zone.leftward { right: 0; left: auto; text-align: end }

.dot {
  z-index: 2;
  width: 1.1rem;
  height: 1.1rem;
  border: 3px solid var(--sheet);
  border-radius: 50%;
  background: var(--side);
  box-shadow: 0 0 0 2px var(--side);
  translate: -50% -50%;
}

/* It overhangs by half a thumb at each end, so that the thumb stays under the dot. */
input { width: calc(100% + 16px); max-width: none; margin: 1.5rem -8px 0 }
