<svg xmlns="http://www.w3.org/2000/svg" viewBox="0 0 32 32" fill="none" stroke-width="3" stroke-linecap="round">
  <rect width="32" height="32" rx="7" fill="#073041"/>
  <path d="M14 28v-7L6 11m8 10 6-8" stroke="#ff9f85"/>
  <path d="m15 5 5 8 6-7" stroke="#ffd166"/>
</svg>
