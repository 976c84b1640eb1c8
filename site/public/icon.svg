<svg xmlns="http://www.w3.org/2000/svg" viewBox="0 0 32 32">
  <rect x="2" y="6" width="12" height="12" fill="#e8803f"/>
  <rect x="20" y="13" width="9" height="9" fill="#e8803f"/>
  <path d="M2 27 30 5" stroke="#2f6fd0" stroke-width="3.5" stroke-linecap="round"/>
</svg>
