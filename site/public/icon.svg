<svg xmlns="http://www.w3.org/2000/svg" viewBox="0 0 32 32">
  <rect width="32" height="32" rx="7" fill="#16294d"/>
  <path d="M4 9h16l8 7v6H4z" fill="#fff"/>
  <path d="M10 12v6M14 12v6" stroke="#d23c3c" stroke-width="2.4"/>
  <g fill="#fff" stroke="#16294d" stroke-width="1.5"><circle cx="10" cy="23" r="3"/><circle cx="23" cy="23" r="3"/></g>
</svg>
