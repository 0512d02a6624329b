<svg xmlns="http://www.w3.org/2000/svg" viewBox="0 0 32 32">
  <rect x="9" y="1" width="14" height="4" rx="1" fill="#8c7f66"/>
  <rect x="6" y="7" width="20" height="24" rx="5" fill="#f3f4ee" stroke="#8c7f66" stroke-width="2"/>
  <path d="M7 15h18v11a4 4 0 0 1-4 4H11a4 4 0 0 1-4-4z" fill="#e9a733"/>
</svg>
