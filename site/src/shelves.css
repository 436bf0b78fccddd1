.board { fill: #b9764a }

.ropes { fill: none; stroke: #d9c08f; stroke-width: 0.9; animation: unwind 0.4s ease-out }
@keyframes unwind { from { opacity: 0 } }
@media (prefers-reduced-motion: reduce) { .ropes { animation: none } }
