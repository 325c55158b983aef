<svg xmlns="http://www.w3.org/2000/svg" viewBox="0 0 40 40" stroke-linecap="round" stroke-linejoin="round">
  <path d="M19 40C5 36 11 26 3 17c14 2 11 13 16 23zM21 40c14-4 8-15 16-25c-15 3-11 15-16 25z" fill="#1f8a46"/>
  <path d="M19 40c-9-12 1-16-3-24q-1-6 6-11c-1 9 7 10 4 19t-5 16z" fill="#58c45c"/>
  <path d="M20 39q2-14 0-25" fill="none" stroke="#1f8a46"/>
</svg>
