<svg xmlns="http://www.w3.org/2000/svg" viewBox="0 0 32 32">
  <rect width="32" height="32" rx="4" fill="#faf7f0"/>
  <circle cx="13" cy="14" r="9" fill="none" stroke="#c2331a" stroke-width="2.5"/>
  <path d="M1 25h30" stroke="#1f1c19" stroke-width="2"/>
  <circle cx="26" cy="25" r="3.2" fill="#c2331a"/>
</svg>
