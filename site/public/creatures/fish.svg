<svg xmlns="http://www.w3.org/2000/svg" viewBox="0 0 40 40" stroke-linecap="round" stroke-linejoin="round">
  <path d="M28 29l10-8q-2 8 0 16zM11 22q7-10 15 2z" fill="#f08a1c"/>
  <ellipse cx="17" cy="29" rx="15" ry="9.5" fill="#ffc233"/>
  <path d="M17 28q7-3 7 2t-7 2z" fill="#f08a1c"/>
  <path d="M4 32q3 2 6 0" fill="none" stroke="#9a4b00" stroke-width="1.2"/>
  <circle cx="10" cy="26.5" r="3.2" fill="#fff"/><circle cx="10" cy="26.8" r="1.6" fill="#1c2733"/>
</svg>
