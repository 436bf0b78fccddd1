polyline { fill: none; stroke: #fff8e6; stroke-linecap: round; stroke-linejoin: round }
.arc { stroke-width: 1.1; stroke-dasharray: 0 3.6; opacity: 0.9 }
.outline { stroke-width: 1; opacity: 0.33 }
.landing { stroke: var(--lamp); stroke-width: 1.5; fill: rgb(255 200 87 / 0.16); opacity: 1 }
