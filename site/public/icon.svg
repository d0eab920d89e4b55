<svg xmlns="http://www.w3.org/2000/svg" viewBox="0 0 32 32">
  <rect width="32" height="32" rx="7" fill="#070a14"/>
  <ellipse cx="16" cy="16" rx="11" ry="8.5" fill="#154333" stroke="#ffb42e" stroke-width="5"/>
</svg>
