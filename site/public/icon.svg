<svg xmlns="http://www.w3.org/2000/svg" viewBox="0 0 32 32" stroke="#55402e" stroke-width="1.5" stroke-linejoin="round">
  <path d="M5 10h22v19H5z" fill="#ecd0ac"/>
  <path d="M18 19h6v10h-6z" fill="#7b5635"/>
  <path d="M4 4h24l3 10q-5 5 -10 0q-5 5 -10 0q-5 5 -10 0z" fill="#e2572b"/>
  <path d="M12 4h8l1 10q-5 5 -10 0z" fill="#fffaf0"/>
</svg>
