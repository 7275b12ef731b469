<svg xmlns="http://www.w3.org/2000/svg" width="24" height="24" stroke="#33200f" stroke-linejoin="round">
  <path d="M4 15L18 1l5 5L9 20z" fill="#c8452a"/>
  <path d="M4 15l5 5-7 2z" fill="#f0d9a8"/>
</svg>
