<svg xmlns="http://www.w3.org/2000/svg" viewBox="0 0 32 32">
  <rect width="32" height="32" rx="7" fill="#131a2c"/>
  <path d="M16 0v9" stroke="#8493bd" stroke-width="2"/>
  <circle cx="16" cy="22" r="5" fill="#fff3c9"/>
  <path d="M5 21a11 12 0 0 1 22 0z" fill="#ffc94d"/>
</svg>
