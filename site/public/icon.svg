<svg xmlns="http://www.w3.org/2000/svg" viewBox="0 0 32 32">
  <rect width="32" height="32" rx="6" fill="#2f5551"/>
  <path d="M6 7h20M6 12h20M6 16l20 2M6 20l20 6" stroke="#ffc46b" stroke-width="3" stroke-linecap="round"/>
</svg>
