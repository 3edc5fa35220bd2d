<svg xmlns="http://www.w3.org/2000/svg" viewBox="0 0 32 32">
  <circle cx="16" cy="16" r="16" fill="#2f6b3a"/>
  <g fill="#fff6df">
    <path d="M16 15c4 0 8 6 6 9-2 2-4 0-6 0s-4 2-6 0c-2-3 2-9 6-9z"/>
    <circle cx="7.5" cy="15" r="2.6"/><circle cx="12.5" cy="9.5" r="2.8"/>
    <circle cx="19.5" cy="9.5" r="2.8"/><circle cx="24.5" cy="15" r="2.6"/>
  </g>
</svg>
