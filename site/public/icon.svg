<svg xmlns="http://www.w3.org/2000/svg" viewBox="0 0 32 32">
  <rect width="32" height="32" rx="7" fill="#17454a"/>
  <rect x="5" y="5" width="13" height="10" rx="1.5" fill="#f2d488"/>
  <rect x="20" y="5" width="7" height="10" rx="1.5" fill="#6fbf7f"/>
  <rect x="5" y="17" width="7" height="10" rx="1.5" fill="#ec8a72"/>
  <rect x="14" y="17" width="13" height="10" rx="1.5" fill="#f2d488"/>
</svg>
