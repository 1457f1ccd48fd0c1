<svg xmlns="http://www.w3.org/2000/svg" viewBox="0 0 160 120" stroke-linecap="round" stroke-linejoin="round">
  <ellipse cx="80" cy="108" rx="56" ry="6" fill="#000" opacity=".1"/>
  <ellipse cx="80" cy="78" rx="72" ry="31" fill="#2c6fb7"/>
  <ellipse cx="80" cy="75" rx="63" ry="25" fill="#9cc4ec"/>
  <path d="M16 78q50-44 126-12-40 50-126 12z" fill="#4b9e46"/>
  <path d="M108 68l28-20q-6 20 2 34z" fill="#b9722a"/>
  <path d="M26 72c20-34 64-32 90-4-24 26-68 28-90 4z" fill="#dc9c4a"/>
  <path d="M50 58q8 14 0 26" fill="none" stroke="#a3621f" stroke-width="2.5"/>
  <ellipse cx="40" cy="68" rx="3.5" ry="3.5" fill="#fffdf5"/>
  <ellipse cx="40" cy="68" rx="1.6" ry="1.6" fill="#3a2412"/>
  <path d="M66 62q10-7 18 0t14 4M66 73q10-5 22 1" fill="none" stroke="#c9301c" stroke-width="9"/>
  <path d="M72 62l6 3M84 70l6-3" fill="none" stroke="#f6d9ec" stroke-width="2.5"/>
  <ellipse cx="108" cy="90" rx="10" ry="6" fill="#e2f2b8" stroke="#3f8a3a" stroke-width="2.5"/>
</svg>
