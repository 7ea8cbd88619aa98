<svg xmlns="http://www.w3.org/2000/svg" viewBox="0 0 32 32">
  <rect width="32" height="32" rx="5" fill="#f0e1bd"/>
  <path d="M15 15H9a6 6 0 1 1 6-6zM17 17h6a6 6 0 1 1-6 6z" fill="#23439f"/>
  <path d="M17 15V9a6 6 0 1 1 6 6zM15 17v6a6 6 0 1 1-6-6z" fill="#c0371f"/>
</svg>
