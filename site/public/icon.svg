<svg xmlns="http://www.w3.org/2000/svg" viewBox="0 0 32 32">
  <rect width="32" height="32" rx="7" fill="#f8cf78"/>
  <path d="M14 5C9 9 6 17 7 23c1 5 7 5 8 0zM18 5c5 4 8 12 7 18-1 5-7 5-8 0z" fill="#4a2511"/>
</svg>
