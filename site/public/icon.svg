<svg xmlns="http://www.w3.org/2000/svg" viewBox="0 0 32 32" stroke="#43302b" stroke-width="1.6" stroke-linejoin="round">
  <path d="M7 22Q0 17 5 9V2l7 4h8l7-4v7q5 8-2 13Z" fill="#f5a04a"/>
  <path d="M9 12q2 3 5 0m4 0q3 3 5 0" fill="none"/>
  <path d="M7 19h18v12H7Z" fill="#d9ab72"/>
</svg>
