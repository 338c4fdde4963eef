<svg xmlns="http://www.w3.org/2000/svg" viewBox="0 0 32 32">
  <rect width="32" height="32" rx="7" fill="#23234f"/>
  <path d="M5 27v-7h7v-7h7V6h8v21z" fill="#dd8a70"/>
  <path d="M5 20h7m0-7h7m0-7h8" stroke="#f3e0c3" stroke-width="3"/>
</svg>
