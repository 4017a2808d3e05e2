<svg xmlns="http://www.w3.org/2000/svg" viewBox="0 0 32 32" stroke="#22263b" stroke-width="2">
  <rect x="1" y="5" width="11" height="22" fill="#d9482f"/>
  <rect x="20" y="5" width="11" height="22" fill="#2f6b5a"/>
</svg>
