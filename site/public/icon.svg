<svg xmlns="http://www.w3.org/2000/svg" viewBox="0 0 32 32">
  <rect width="32" height="32" rx="7" fill="#4a1220"/>
  <path d="M7 10h10M14 16h11M7 22h6M20 22h5" stroke="#f0c674" stroke-width="4" stroke-linecap="round"/>
</svg>
