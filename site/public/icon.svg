<svg xmlns="http://www.w3.org/2000/svg" viewBox="0 0 32 32">
  <rect x="14" y="1" width="4" height="8" rx="1.5" fill="#77793a"/>
  <rect x="1" y="6" width="30" height="25" rx="12" fill="#f07d1a"/>
  <path d="m7 17 3.5-6 3.5 6zm11 0 3.5-6 3.5 6zM6 20q10 4 20 0-10 13-20 0z" fill="#261008"/>
</svg>
