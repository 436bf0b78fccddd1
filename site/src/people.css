.helper { --skin: #c98554 }
.helper .far { --skin: #a56a41 }
.porter { --skin: #a9683f; transition: translate 0.55s ease-in-out }

.skin { fill: var(--skin) }
.arm, .leg, .shoe, .sash, .smile { fill: none; stroke-linecap: round }
.arm { stroke: var(--skin); stroke-width: 5 }
.leg { stroke: var(--skin); stroke-width: 5.5 }
.shoe { stroke: #1a1426; stroke-width: 4.5 }
.eye { fill: #241420 }
.cheek { fill: #e4492f; opacity: 0.35 }
.smile { stroke: #241420; stroke-width: 0.7 }
.shadow { fill: #0c0c20; opacity: 0.45 }

.dress { fill: #1f9488 }
.apron { fill: #f6e7c6 }
.sash { stroke: #f2b134; stroke-width: 2.4 }
.scarf { fill: #e4492f }

.porter .arm { stroke-width: 7 }
.porter .leg { stroke: #252a4d; stroke-width: 15 }
.porter .shoe { stroke-width: 7 }
.shirt { fill: #58739c }
.vest { fill: #27304f }
.cap { fill: #c23b32 }

@media (prefers-reduced-motion: reduce) { .porter { transition: none } }
