<svg xmlns="http://www.w3.org/2000/svg" viewBox="0 0 32 32">
  <rect width="32" height="32" rx="7" fill="#143d34"/>
  <path d="M12 21 25 6v13z" fill="#5ccba3"/>
  <path d="m5 26 7-5" stroke="#f4f1e9" stroke-width="3" stroke-linecap="round"/>
  <path d="M26 5v22" stroke="#ff8f7a" stroke-width="2.5" stroke-linecap="round"/>
</svg>
