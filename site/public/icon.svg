<svg xmlns="http://www.w3.org/2000/svg" viewBox="0 0 32 32">
  <circle cx="16" cy="16" r="14.5" fill="#fffdf8" stroke="#9c2f2f" stroke-width="3"/>
  <path d="M15 17V8a9 9 0 1 0 9 9z" fill="#9c2f2f"/>
  <path d="M17 15V6.5a8.5 8.5 0 0 1 8.5 8.5z" fill="#e3a72f"/>
</svg>
