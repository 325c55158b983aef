<svg xmlns="http://www.w3.org/2000/svg" viewBox="0 0 40 40" stroke-linecap="round" stroke-linejoin="round">
  <path d="M20 29L3.5 36.2M20 29L2.1 30.4M20 29L2.6 24.5M20 29L5.0 19.1M20 29L9.0 14.8M20 29L14.2 12.0M20 29L20.0 11.0M20 29L25.8 12.0M20 29L31.0 14.8M20 29L35.0 19.1M20 29L37.4 24.5M20 29L37.9 30.4M20 29L36.5 36.2" stroke="#5b2a94" stroke-width="2"/>
  <ellipse cx="20" cy="30" rx="12" ry="10" fill="#8a4fd0"/>
  <circle cx="16" cy="29" r="2.6" fill="#fff"/><circle cx="16" cy="29.3" r="1.3" fill="#1c2733"/><circle cx="24" cy="29" r="2.6" fill="#fff"/><circle cx="24" cy="29.3" r="1.3" fill="#1c2733"/>
</svg>
