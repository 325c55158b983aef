<svg xmlns="http://www.w3.org/2000/svg" viewBox="0 0 40 40" stroke-linecap="round" stroke-linejoin="round">
  <polygon points="20.0,7.0 24.7,17.5 36.2,18.7 27.6,26.5 30.0,37.8 20.0,32.0 10.0,37.8 12.4,26.5 3.8,18.7 15.3,17.5" fill="#ff8438" stroke="#ff8438" stroke-width="4"/>
  <path d="M20 12v.1M9 20v.1M31 20v.1M13 34v.1M27 34v.1" stroke="#ffe0b8" stroke-width="2.2"/>
  <path d="M17.5 28q2.5 2 5 0" fill="none" stroke="#8a3300" stroke-width="1.2"/>
  <circle cx="16.5" cy="23" r="2.6" fill="#fff"/><circle cx="16.5" cy="23.3" r="1.3" fill="#1c2733"/><circle cx="23.5" cy="23" r="2.6" fill="#fff"/><circle cx="23.5" cy="23.3" r="1.3" fill="#1c2733"/>
</svg>
