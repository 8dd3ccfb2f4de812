<svg xmlns="http://www.w3.org/2000/svg" viewBox="0 0 32 32" stroke="#26302a" stroke-width="2" stroke-linejoin="round">
  <path d="M2 23V13l5-6h14v16z" fill="#ff8127"/>
  <path d="M21 11h6l3 6v6h-9z" fill="#fffaf0"/>
  <circle cx="9" cy="24" r="3" fill="#26302a"/>
  <circle cx="24" cy="24" r="3" fill="#26302a"/>
</svg>
