<svg xmlns="http://www.w3.org/2000/svg" viewBox="0 0 32 32">
  <circle cx="16" cy="24" r="7.5" fill="#d8402f"/>
  <circle cx="16" cy="24.5" r="5" fill="#ffe0c2"/>
  <path d="M2 11 8 3l14-1 8 7-3 7H6z" fill="#f8dc9c" stroke="#c0742a" stroke-width="2" stroke-linejoin="round"/>
  <ellipse cx="21" cy="8" rx="3" ry="2" fill="#4b2039"/>
</svg>
