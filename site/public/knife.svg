<svg xmlns="http://www.w3.org/2000/svg" width="32" height="32" stroke="#1a1020" stroke-linejoin="round">
  <path d="M2 30 17 11l5 5C17 23 10 28 2 30Z" fill="#eef2f8"/>
  <path d="m17 11 8-9c3-2 7 2 5 5l-8 9Z" fill="#7a4a2a"/>
</svg>
