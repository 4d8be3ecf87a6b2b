<svg xmlns="http://www.w3.org/2000/svg" viewBox="0 0 32 32">
  <rect width="32" height="32" rx="7" fill="#8c2f4b"/>
  <path d="M19 9L30 15L19 17z" fill="#f29433"/>
  <path d="M7 32Q10 24 8 14A7 7 0 1 1 19 18Q16 22 19 32z" fill="#fff"/>
  <circle cx="16" cy="12" r="1.5" fill="#3a2f3d"/>
</svg>
