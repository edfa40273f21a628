<svg xmlns="http://www.w3.org/2000/svg" viewBox="0 0 32 32">
  <ellipse cx="16" cy="18.5" rx="14" ry="12" fill="#d6402b"/>
  <path d="M6.5 17a9 8 0 0 1 3-5" fill="none" stroke="#f6a08c" stroke-width="2" stroke-linecap="round"/>
  <path d="M16 7 9 5l3 4-5 2 6 .5 3 4 3-4 6-.5-5-2 3-4z" fill="#4c8a3f"/>
  <path d="M16 9c0-3 .5-5 2.5-6.5" fill="none" stroke="#3b6e31" stroke-width="2.2" stroke-linecap="round"/>
</svg>
