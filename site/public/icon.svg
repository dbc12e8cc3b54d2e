<svg xmlns="http://www.w3.org/2000/svg" viewBox="0 0 32 32">
  <rect x="3" y="1" width="26" height="30" rx="3" fill="#6b5443"/>
  <path d="M6 4h20v24H6z" fill="#ffd470"/>
  <path d="M6 4h20v11a3.33 3 0 0 1-6.67 0a3.33 3 0 0 1-6.66 0a3.33 3 0 0 1-6.67 0z" fill="#2f6470"/>
</svg>
