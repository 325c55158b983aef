<svg xmlns="http://www.w3.org/2000/svg" viewBox="0 0 40 40" stroke-linecap="round" stroke-linejoin="round">
  <path d="M10 32l-7 2M12 35l-5 4M30 32l7 2M28 35l5 4M11 28l-5-7M29 28l5-7M16 25v-5M24 25v-5" stroke="#c22d24" stroke-width="2.2"/>
  <path d="M6 17l-2-6a6 6 0 1 0 6 1zM34 17l2-6a6 6 0 1 1-6 1z" fill="#ef4b3c"/>
  <ellipse cx="20" cy="31" rx="12" ry="7.5" fill="#ef4b3c"/>
  <path d="M16 31q4 4 8 0" fill="none" stroke="#78140e" stroke-width="1.2"/>
  <circle cx="16" cy="20" r="3" fill="#fff"/><circle cx="16" cy="20.3" r="1.5" fill="#1c2733"/><circle cx="24" cy="20" r="3" fill="#fff"/><circle cx="24" cy="20.3" r="1.5" fill="#1c2733"/>
</svg>
