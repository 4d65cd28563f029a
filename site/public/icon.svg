<svg xmlns="http://www.w3.org/2000/svg" viewBox="0 0 32 32">
  <rect width="32" height="32" rx="7" fill="#0a0f1c"/>
  <g stroke-width="3.5" stroke-linecap="round">
    <path d="M6 22v4" stroke="#c48cff"/>
    <path d="M11 18v4" stroke="#5ea8ff"/>
    <path d="M16 14v4" stroke="#2fe0d6"/>
    <path d="M21 10v4" stroke="#ffe255"/>
    <path d="M26 6v4" stroke="#ff4682"/>
  </g>
</svg>
