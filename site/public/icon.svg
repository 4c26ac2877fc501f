<svg xmlns="http://www.w3.org/2000/svg" viewBox="0 0 32 32" fill="none" stroke-linecap="round" stroke-linejoin="round">
  <rect x="1" y="1" width="30" height="30" rx="5" fill="#ece1ca" stroke="#8a4a33" stroke-width="2"/>
  <path d="M16 16l6 9" stroke="#c8562c" stroke-width="3"/>
  <path d="M10 25V7h12l-6 9h-6" stroke="#3a1d14" stroke-width="3"/>
</svg>
