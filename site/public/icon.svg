<svg xmlns="http://www.w3.org/2000/svg" viewBox="0 0 24 24" stroke-width="2.5" stroke-linecap="round">
  <rect width="24" height="24" rx="5" fill="#14212e"/>
  <path d="M4 13 20 10" stroke="#6cc0f5"/>
  <path d="M4 19 20 5" stroke="#ff9d5c"/>
</svg>
