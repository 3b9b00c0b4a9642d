<svg xmlns="http://www.w3.org/2000/svg" viewBox="0 0 32 32">
  <rect width="32" height="32" rx="7" fill="#0b7a53"/>
  <path d="M8 9l8 8 9-6M16 17l-4 8" fill="none" stroke="#fff" stroke-width="2"/>
  <path d="M8 9h0M16 17h0M25 11h0M12 25h0" stroke="#fff" stroke-width="7" stroke-linecap="round"/>
</svg>
