<svg xmlns="http://www.w3.org/2000/svg" viewBox="0 0 32 32">
  <rect width="32" height="32" rx="7" fill="#1f76ad"/>
  <rect x="8" y="8" width="16" height="7" rx="2" fill="#7fd04e"/>
  <rect x="2" y="16" width="13" height="7" rx="2" fill="#e6c764"/>
  <rect x="17" y="16" width="13" height="7" rx="2" fill="#e6c764"/>
</svg>
