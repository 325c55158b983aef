<svg xmlns="http://www.w3.org/2000/svg" viewBox="0 0 40 40" stroke-linecap="round" stroke-linejoin="round">
  <path d="M6 28l-2-7M10 28l1-7" stroke="#e9b98a" stroke-width="1.8"/>
  <path d="M3 30q5-7 10 0v4l25 6H9q-6 0-6-10z" fill="#f5cda2"/>
  <circle cx="24" cy="27" r="11" fill="#16a394"/>
  <path d="M24 27a2 2 0 0 1 3 3a5 5 0 0 1-8-5a8 8 0 0 1 14 0" fill="none" stroke="#c8fff3" stroke-width="1.6"/>
  <circle cx="4" cy="20.5" r="2.6" fill="#fff"/><circle cx="4" cy="20.8" r="1.3" fill="#1c2733"/><circle cx="11" cy="20.5" r="2.6" fill="#fff"/><circle cx="11" cy="20.8" r="1.3" fill="#1c2733"/>
</svg>
