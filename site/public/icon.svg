<svg xmlns="http://www.w3.org/2000/svg" viewBox="0 0 32 32">
  <rect width="32" height="32" rx="7" fill="#17302a"/>
  <g fill="#ffc24b">
    <path d="M5 8h14v11H5zM20 11h4l3 4v4h-7zM4 25h24v2H4z"/>
    <circle cx="10" cy="21" r="2.5"/>
    <circle cx="23" cy="21" r="2.5"/>
  </g>
</svg>
