<svg xmlns="http://www.w3.org/2000/svg" viewBox="0 0 32 32">
  <rect x="2" y="2" width="16" height="16" rx="4" fill="#b42a5c"/>
  <rect x="20" y="2" width="10" height="16" rx="4" fill="#e9b440"/>
  <rect x="2" y="20" width="10" height="10" rx="4" fill="#3f8f8a"/>
  <rect x="14" y="20" width="16" height="10" rx="4" fill="#9aa86a"/>
</svg>
