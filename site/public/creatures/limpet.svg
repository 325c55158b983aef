<svg xmlns="http://www.w3.org/2000/svg" viewBox="0 0 40 40" stroke-linecap="round" stroke-linejoin="round">
  <ellipse cx="20" cy="36" rx="14" ry="4" fill="#e39a52"/>
  <path d="M3 33Q14 24 20 15q6 9 17 18q-17 3-34 0z" fill="#fff3d6" stroke="#96733f" stroke-width="1.2"/>
  <path d="M20 17l-9 16M20 17v17M20 17l9 16" stroke="#c9a467" stroke-width="1.3"/>
  <circle cx="16" cy="36.5" r="2.2" fill="#fff"/><circle cx="16" cy="36.8" r="1.1" fill="#1c2733"/><circle cx="24" cy="36.5" r="2.2" fill="#fff"/><circle cx="24" cy="36.8" r="1.1" fill="#1c2733"/>
</svg>
