<svg xmlns="http://www.w3.org/2000/svg" viewBox="0 0 32 32">
  <path d="M9 18h14l5 11H4z" fill="#f06bb0"/>
  <path d="M11 3h10M13 3v8L4 29h24l-9-18V3" fill="none" stroke="#5c7a86" stroke-width="2.5" stroke-linejoin="round" stroke-linecap="round"/>
</svg>
