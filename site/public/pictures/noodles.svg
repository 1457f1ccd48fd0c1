<svg xmlns="http://www.w3.org/2000/svg" viewBox="0 0 160 120" stroke-linecap="round" stroke-linejoin="round">
  <ellipse cx="80" cy="108" rx="56" ry="6" fill="#000" opacity=".1"/>
  <ellipse cx="80" cy="78" rx="72" ry="31" fill="#2f9e8f"/>
  <ellipse cx="80" cy="75" rx="63" ry="25" fill="#7fd1c0"/>
  <path d="M30 77c6-50 94-50 100 0q-50 26-100 0z" fill="#8a4a1f"/>
  <path d="M38 76q10-16 22-4t22 0 22 0 18 3M46 60q10-12 20-2t20-2 26 6M62 47q12-7 20-1t16 2M50 83q12-7 22 1t20-1 18 0" fill="none" stroke="#c98640" stroke-width="4.5"/>
  <path d="M50 64c2-11 19-11 18 1q-1 4-5 5" fill="none" stroke="#f4805a" stroke-width="7"/>
  <path d="M53 56l3 4M61 53l-1 6M69 59l-4 3" fill="none" stroke="#ffe1d0" stroke-width="1.5"/>
  <path d="M90 73c2-11 19-11 18 1q-1 4-5 5" fill="none" stroke="#f4805a" stroke-width="7"/>
  <path d="M93 65l3 4M101 62l-1 6M109 68l-4 3" fill="none" stroke="#ffe1d0" stroke-width="1.5"/>
  <path d="M78 60l13-6M68 79l12-3M104 56l9 9" fill="none" stroke="#fff3d1" stroke-width="2.5"/>
  <path d="M72 47l8 4M42 73l6 4M97 52l4-5M82 69l4 4" fill="none" stroke="#3f9a45" stroke-width="3.5"/>
  <path d="M98 40l48-30M104 44l46-26" fill="none" stroke="#c62828" stroke-width="3.5"/>
</svg>
