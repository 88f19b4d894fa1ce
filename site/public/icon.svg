<svg xmlns="http://www.w3.org/2000/svg" viewBox="0 0 32 32">
  <rect width="32" height="32" rx="7" fill="#2f6b5c"/>
  <path d="M22 14v18" stroke="#e9a193" stroke-width="8"/>
  <circle cx="22" cy="12" r="7" fill="#e9a193"/>
  <path d="M17 7 1 21l19-4z" fill="#e2d3ac"/>
  <circle cx="22" cy="11" r="1.8" fill="#2b2024"/>
</svg>
