<svg xmlns="http://www.w3.org/2000/svg" viewBox="0 0 32 32">
  <rect width="32" height="32" rx="7" fill="#17121f"/>
  <circle cx="12" cy="13" r="8" fill="#ffd652" opacity=".85"/>
  <circle cx="21" cy="14" r="7" fill="#ff8ac8" opacity=".8"/>
  <circle cx="16" cy="21" r="7" fill="#8484ff" opacity=".8"/>
</svg>
