<svg xmlns="http://www.w3.org/2000/svg" viewBox="0 0 32 32">
  <path d="M12 2h8a10 10 0 0 1 10 10v8a10 10 0 0 1-10 10H2V12A10 10 0 0 1 12 2z" fill="#0b6e5f"/>
  <path d="M9 10h14M9 16h10M9 22h5" stroke="#ffc524" stroke-width="3" stroke-linecap="round"/>
</svg>
