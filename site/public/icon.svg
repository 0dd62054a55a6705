<svg xmlns="http://www.w3.org/2000/svg" viewBox="0 0 32 32">
  <rect width="32" height="32" rx="7" fill="#2f3168"/>
  <path d="M7 28V15L16 5L25 15V28Z" fill="#a4584e"/>
  <rect x="12.5" y="15" width="7" height="8" rx="1" fill="#ffdb7a"/>
</svg>
