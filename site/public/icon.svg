<svg xmlns="http://www.w3.org/2000/svg" viewBox="0 0 32 32">
  <path d="M0 9h32v5H0zM0 18h32v5H0z" fill="#e3c48f"/>
  <path d="M9 0h5v32H9zM18 0h5v32h-5z" fill="#c47a48"/>
  <rect x="4" y="4" width="24" height="24" rx="2" fill="#55301c"/>
  <path d="M16 8l8 8-8 8-8-8z" fill="#e3c48f"/>
</svg>
