<svg xmlns="http://www.w3.org/2000/svg" viewBox="0 0 64 64">
  <ellipse cx="32" cy="38" rx="23" ry="24" fill="#93397c"/>
  <path d="M32 18 Q32 10 28 5" fill="none" stroke="#7a5a33" stroke-width="3"/>
  <path d="M32 12 Q38 0 52 4 Q46 16 32 12Z" fill="#5c9e4b"/>
</svg>
