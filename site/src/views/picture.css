/* Text has to be drawn at the width that it was measured at, however small the picture is. */
text { text-rendering: geometricPrecision; white-space: pre; letter-spacing: 0; font-feature-settings: normal; font-variant-numeric: normal; user-select: none }
.safe-area { fill: none; stroke: #ffffff55; stroke-dasharray: 5 5; vector-effect: non-scaling-stroke }
