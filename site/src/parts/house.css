.house { display: block; overflow: visible }

.paint-0 { --paint: #a4584e }
.paint-1 { --paint: #4f7f86 }
.paint-2 { --paint: #8a6a9c }
.paint-3 { --paint: #9a7b55 }
.paint-4 { --paint: #5b7bb0 }
.paint-5 { --paint: #66855f }

.wall { fill: var(--paint) }
.roof, .door { fill: color-mix(in srgb, var(--paint) 50%, #14142b) }
.window { fill: #232544; transition: fill 500ms }
.window.lit { fill: #ffdb7a; stroke: #ffdb7a44; stroke-width: 3 }
