<svg xmlns="http://www.w3.org/2000/svg" viewBox="0 0 32 32">
  <circle cx="16" cy="16" r="15" fill="#f7eedb" stroke="#1d1715" stroke-width="2"/>
  <path d="M7 26C4 14 11 7 18 8C27 10 25 22 17 21C12 20 13 14 17 15" fill="none" stroke="#e0532f" stroke-width="4" stroke-linecap="round"/>
</svg>
