<svg xmlns="http://www.w3.org/2000/svg" viewBox="-72 -120 150 150" stroke="#173a4f" stroke-width="5" stroke-linejoin="round">
  <rect x="-72" y="-120" width="150" height="150" rx="28" fill="#a9dcdc" stroke="none"/>
  <path d="M-5-98q-30 24-43 60h43z" fill="#fffdf6"/>
  <path d="M7-102q34 24 45 64h-45z" fill="#f6c344"/>
  <path d="M-58-22h124q-8 22-26 32h-84q-10-10-14-32z" fill="#e2614b"/>
</svg>
