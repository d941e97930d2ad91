<svg xmlns="http://www.w3.org/2000/svg" viewBox="0 0 32 32">
  <rect width="32" height="32" rx="7" fill="#1b1915"/>
  <path d="M7 10h11a3 3 0 0 1 0 6h-4a3 3 0 0 0 0 6h11" fill="none" stroke="#ffd37f" stroke-width="3.5" stroke-linecap="round"/>
</svg>
