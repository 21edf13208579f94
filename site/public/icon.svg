<svg xmlns="http://www.w3.org/2000/svg" viewBox="0 0 32 32">
  <circle cx="16" cy="16" r="14.5" fill="#f7e0a8" stroke="#e2a54c" stroke-width="3"/>
  <path d="M11 12v2M21 12v2M10 20q6 6 12 0" fill="none" stroke="#5c2d12" stroke-width="3" stroke-linecap="round"/>
</svg>
