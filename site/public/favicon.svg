<svg xmlns="http://www.w3.org/2000/svg" viewBox="0 0 32 32">
  <rect x="5" y="1" width="22" height="30" rx="4" fill="#fffaf0" stroke="#22313a"/>
  <path d="M16 6c3 5 7 8.5 7 13a7 7 0 0 1-14 0c0-4.5 4-8 7-13Z" fill="#2f86bb"/>
</svg>
