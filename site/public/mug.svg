<svg xmlns="http://www.w3.org/2000/svg" viewBox="0 0 32 32" stroke="#27243a" stroke-width="2" stroke-linecap="round" stroke-linejoin="round">
  <path d="M22 14h2a5 5 0 0 1 0 10h-2M10 7q-2-2 0-4M17 7q-2-2 0-4" fill="none"/>
  <path d="M4 11h18v13a5 5 0 0 1-5 5H9a5 5 0 0 1-5-5z" fill="#4d86f0"/>
  <path d="M8.5 15v8" stroke="#fff"/>
</svg>
