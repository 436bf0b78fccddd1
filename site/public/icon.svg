<svg xmlns="http://www.w3.org/2000/svg" viewBox="0 0 32 32" stroke-width="2.6" stroke-linejoin="round" stroke-linecap="round">
  <rect width="32" height="32" rx="7" fill="#161a33"/>
  <path d="M3.5 11 7 21l2 2.5h14l2-2.5 3.5-10" fill="#cdeaf0" stroke="#16a5cc"/>
  <path d="M9 10l2.5 8.5 1 1.5h7l1-1.5L23 10" fill="#fbf3df" stroke="#e4492f"/>
</svg>
