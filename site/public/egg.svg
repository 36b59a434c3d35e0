<svg xmlns="http://www.w3.org/2000/svg" viewBox="0 0 32 32">
  <ellipse cx="16" cy="21" rx="15" ry="10" fill="#a99cff"/>
  <path d="M9 13 7 3l5 4 4-6 4 6 5-4-2 10z" fill="#fbbd37"/>
</svg>
