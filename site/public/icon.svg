<svg xmlns="http://www.w3.org/2000/svg" viewBox="0 0 32 32">
  <rect width="32" height="32" rx="6" fill="#151a26"/>
  <path d="M4 17h6c6 0 6-10 12-10h6v21H4z" fill="#9db9ff"/>
  <path d="M4 21h6c6 0 6 2 12 2h6v5H4z" fill="#f2ab7c"/>
</svg>
