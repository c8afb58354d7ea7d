<svg xmlns="http://www.w3.org/2000/svg" viewBox="0 0 40 40">
  <rect width="40" height="40" rx="6" fill="#e0b057"/>
  <path d="M8 33 V8 H16 M32 33 V8 H24 M20 17 a5 5 0 1 0 0.1 0" fill="none" stroke="#3b2508" stroke-width="3.5" stroke-linecap="round" stroke-linejoin="round"/>
</svg>
