<svg xmlns="http://www.w3.org/2000/svg" viewBox="-36 -43 72 72">
  <path fill="#66748c" d="M-31 8L-24 -42L-6 -24H6L24 -42L31 8Q18 27 0 27T-31 8Z"/>
  <path fill="#f4f1ec" d="M0 4Q4 -15 13 -14T26 15Q14 27 0 27T-26 15Q-22 -13 -13 -14T0 4Z"/>
  <path fill="#191b26" d="M-7 8H7L0 17ZM7 -1L18 -7V1ZM-7 -1L-18 -7V1Z"/>
</svg>
