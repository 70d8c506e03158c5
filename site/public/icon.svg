<svg xmlns="http://www.w3.org/2000/svg" viewBox="0 0 32 32">
  <rect width="32" height="32" rx="7" fill="#2f5f28"/>
  <path d="M0 24H24V8H8V16H15" fill="none" stroke="#ebcf94" stroke-width="4.5" stroke-linejoin="round"/>
  <circle cx="16" cy="16" r="3.4" fill="#e23d2c"/>
</svg>
