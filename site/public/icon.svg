<svg xmlns="http://www.w3.org/2000/svg" viewBox="0 0 32 32">
  <rect x="8" width="16" height="32" rx="6" fill="#191a2e"/>
  <circle cx="16" cy="7" r="4" fill="#ff5468"/>
  <circle cx="16" cy="16" r="4" fill="#ffcf4a"/>
  <circle cx="16" cy="25" r="4" fill="#4dffa6"/>
</svg>
