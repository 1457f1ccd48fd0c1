<svg xmlns="http://www.w3.org/2000/svg" viewBox="0 0 160 120" stroke-linecap="round" stroke-linejoin="round">
  <ellipse cx="80" cy="108" rx="56" ry="6" fill="#000" opacity=".1"/>
  <ellipse cx="80" cy="78" rx="72" ry="31" fill="#e8792b"/>
  <ellipse cx="80" cy="75" rx="63" ry="25" fill="#f9a65a"/>
  <path d="M30 72c0-40 56-40 56 0q-28 15-56 0z" fill="#fff7df"/>
  <path d="M45 58l4-2M58 50h4M70 57l3 2M55 63h4M42 69l4 1M66 70l4-1" fill="none" stroke="#e3cf9c" stroke-width="2"/>
  <path d="M88 53q5-6 13-2l-8 29q-7 3-13-1z" fill="#fbe6c8" stroke="#b9682a" stroke-width="2"/>
  <path d="M100 52l-8 27" fill="none" stroke="#cf8132" stroke-width="4"/>
  <path d="M101 55q5-6 13-2l-8 29q-7 3-13-1z" fill="#fbe6c8" stroke="#b9682a" stroke-width="2"/>
  <path d="M113 54l-8 27" fill="none" stroke="#cf8132" stroke-width="4"/>
  <path d="M114 58q5-6 13-2l-8 29q-7 3-13-1z" fill="#fbe6c8" stroke="#b9682a" stroke-width="2"/>
  <path d="M126 57l-8 27" fill="none" stroke="#cf8132" stroke-width="4"/>
  <ellipse cx="52" cy="87" rx="10" ry="6" fill="#e2f2b8" stroke="#3f8a3a" stroke-width="2.5"/>
  <ellipse cx="67" cy="90" rx="10" ry="6" fill="#e2f2b8" stroke="#3f8a3a" stroke-width="2.5"/>
  <path d="M103 52l-5-7M104 52l7-6" fill="none" stroke="#3f9a45" stroke-width="3.5"/>
  <ellipse cx="130" cy="96" rx="17" ry="9" fill="#fffdf5"/>
  <ellipse cx="130" cy="95" rx="12" ry="5.5" fill="#d9301f"/>
</svg>
