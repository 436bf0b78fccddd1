.board { fill: #b9764a }

.ropes { fill: none; stroke: #d9c08f; stroke-width: 0.9; animation: unwind 0.4s ease-out }
@keyframes unwind { from { opacity: 0 } }
.going-up { animation: go-up 0.3s 0.9s ease-in forwards }
@keyframes go-up { to { opacity: 0; translate: 0 -40px } }
@media (prefers-reduced-motion: reduce) { .ropes, .going-up { animation: none } }
