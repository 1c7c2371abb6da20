<svg xmlns="http://www.w3.org/2000/svg" viewBox="0 0 32 32">
  <circle cx="16" cy="16" r="14" fill="#dfe92f" stroke="#6f7412" stroke-width="2"/>
  <path d="M 7 7 q 9 9 0 18 M 25 7 q -9 9 0 18" fill="none" stroke="white" stroke-width="2.5"/>
</svg>
