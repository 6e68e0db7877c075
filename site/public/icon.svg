<svg xmlns="http://www.w3.org/2000/svg" viewBox="0 0 32 32">
  <rect width="32" height="32" rx="7" fill="#11869c"/>
  <path d="M1 9 Q16 19 31 7 L24 22 H8 Z" fill="#d92f27"/>
  <path d="M5 15 Q16 21 27 14" fill="none" stroke="#ffc21a" stroke-width="2.5"/>
  <path d="M3 25 q3.2 -4 6.5 0 t6.5 0 t6.5 0 t6.5 0" fill="none" stroke="#fff" stroke-width="2.5"/>
</svg>
