<svg xmlns="http://www.w3.org/2000/svg" viewBox="0 0 40 40" stroke-linecap="round" stroke-linejoin="round">
  <path d="M14 25Q5 24 4 16M16 24Q9 18 11 10M20 24Q17 15 20 8M24 24Q31 18 29 10M26 25Q35 24 36 16" fill="none" stroke="#ff9cc2" stroke-width="4.5"/>
  <path d="M8 40q4-7 3-15q9-6 18 0q-1 8 3 15z" fill="#e8458b"/>
  <circle cx="16" cy="30" r="2.6" fill="#fff"/><circle cx="16" cy="30.3" r="1.3" fill="#1c2733"/><circle cx="24" cy="30" r="2.6" fill="#fff"/><circle cx="24" cy="30.3" r="1.3" fill="#1c2733"/>
</svg>
