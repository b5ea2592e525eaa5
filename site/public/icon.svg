<svg xmlns="http://www.w3.org/2000/svg" viewBox="0 0 32 32" fill="none" stroke-width="4" stroke-linecap="round">
  <rect width="32" height="32" rx="7" fill="#18285c"/>
  <path d="M6 7v14a5 5 0 0 0 10 0v-5" stroke="#c4cc3a"/>
  <path d="M16 16v-5a5 5 0 0 1 10 0v14" stroke="#74a3cb"/>
</svg>
