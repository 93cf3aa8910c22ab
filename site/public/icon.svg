<svg xmlns="http://www.w3.org/2000/svg" viewBox="-50 -50 100 100" fill="#eba51e">
  <circle r="50" fill="#14292e"/>
  <path d="M0 -4 C-30 -58 30 -58 0 -4" transform="rotate(0)"/>
  <path d="M0 -4 C-30 -58 30 -58 0 -4" transform="rotate(72)"/>
  <path d="M0 -4 C-30 -58 30 -58 0 -4" transform="rotate(144)"/>
  <path d="M0 -4 C-30 -58 30 -58 0 -4" transform="rotate(216)"/>
  <path d="M0 -4 C-30 -58 30 -58 0 -4" transform="rotate(288)"/>
</svg>
