<svg xmlns="http://www.w3.org/2000/svg" viewBox="0 0 40 40" stroke-linecap="round" stroke-linejoin="round">
  <path d="M3 36Q10 13 28 14q11 3 7 11z" fill="#3d4c9e"/>
  <path d="M5 35l29-11q3 5 1 9z" fill="#ffb061"/>
  <path d="M3 35l34-3q0 8-14 8T3 35z" fill="#293370"/>
  <path d="M13 26q6-9 15-8" fill="none" stroke="#9aa9f0" stroke-width="1.4"/>
  <circle cx="24" cy="29.5" r="2.3" fill="#fff"/><circle cx="24" cy="29.8" r="1.15" fill="#1c2733"/><circle cx="30" cy="29.5" r="2.3" fill="#fff"/><circle cx="30" cy="29.8" r="1.15" fill="#1c2733"/>
</svg>
