<svg xmlns="http://www.w3.org/2000/svg" viewBox="0 0 16 16">
  <rect width="7" height="7" rx="1.5" fill="#17895e"/>
  <rect x="9" width="7" height="7" rx="1.5" fill="#f6bb42"/>
  <rect y="9" width="7" height="7" rx="1.5" fill="#f6bb42"/>
  <rect x="9" y="9" width="7" height="7" rx="1.5" fill="#d23b45"/>
</svg>
