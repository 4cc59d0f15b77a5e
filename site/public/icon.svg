<svg xmlns="http://www.w3.org/2000/svg" viewBox="0 0 32 32">
  <rect width="32" height="32" rx="7" fill="#142433"/>
  <path d="M0 12 14 18 26 20 29 25 26 29H4L0 25Z" fill="#c9eafb"/>
  <path d="m13 7 7-1 5 5-1 7-7 3-6-3-1-6Z" fill="#e5689a" stroke="#142433" stroke-width="1.5"/>
</svg>
