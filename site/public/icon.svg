<svg xmlns="http://www.w3.org/2000/svg" viewBox="0 0 32 32">
  <rect x="2" y="1" width="28" height="30" rx="3" fill="#e3b473"/>
  <circle cx="16" cy="18" r="11" fill="#120c09"/>
  <ellipse cx="12" cy="18" rx="3" ry="4" fill="#fff3d6"/>
  <ellipse cx="20" cy="18" rx="3" ry="4" fill="#fff3d6"/>
  <circle cx="13" cy="19" r="1.6"/>
  <circle cx="21" cy="19" r="1.6"/>
</svg>
