<svg xmlns="http://www.w3.org/2000/svg" viewBox="-24 -38 48 44">
  <path d="M0 3V-20M-3 3Q-5-9-11-13M3 3Q5-9 11-13" fill="none" stroke="#b81f48" stroke-width="4.5" stroke-linecap="round"/>
  <g fill="#3f7d36"><circle cx="-14" cy="-18" r="9"/><circle cx="14" cy="-18" r="9"/><circle cy="-27" r="10"/></g>
</svg>
