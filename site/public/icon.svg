<svg xmlns="http://www.w3.org/2000/svg" viewBox="0 0 32 32">
  <rect width="32" height="32" rx="7" fill="#12132f"/>
  <path d="M6 5h20l-2 18h5v4H3v-4h5z" fill="#ffc93c"/>
  <text x="16" y="19" text-anchor="middle" font-family="sans-serif" font-size="13" font-weight="bold" fill="#12132f">10</text>
</svg>
