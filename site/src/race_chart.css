figure { display: grid; grid-template-columns: auto minmax(0, 1fr); gap: 0.5rem 0.75rem; margin: 0.5rem 0.75rem 0 0; color: var(--muted-foreground); font-size: 0.8rem }
svg { width: 100%; height: 14rem; overflow: visible }
line { stroke: var(--border); vector-effect: non-scaling-stroke }
polyline { fill: none; stroke: var(--team); stroke-width: 2; stroke-linecap: round; stroke-linejoin: round; vector-effect: non-scaling-stroke }
polyline.mine { stroke-width: 4 }

.y-axis { display: flex; flex-direction: column; justify-content: space-between; line-height: 0; text-align: end }
.x-axis { position: relative; grid-column: 2; height: 1lh }
.x-axis span { position: absolute; translate: -50%; white-space: nowrap }

figcaption { grid-column: 2; justify-content: center; gap: 0.25rem 1.25rem }
figcaption span::before { content: "●"; margin-inline-end: 0.35rem; color: var(--team) }
