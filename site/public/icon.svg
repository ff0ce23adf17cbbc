<svg xmlns="http://www.w3.org/2000/svg" viewBox="0 0 32 32">
  <rect width="32" height="32" rx="7" fill="#27305c"/>
  <path d="M3 6c7 0 11 3 13 8c2-5 6-8 13-8c-2 7-7 12-13 13C10 18 5 13 3 6z" fill="#f2583a"/>
  <path d="M10 23l-1 4M16 23l-1 4M22 23l-1 4" stroke="#6fd3ff" stroke-width="2.5" stroke-linecap="round"/>
</svg>
