<svg xmlns="http://www.w3.org/2000/svg" viewBox="0 0 160 120" stroke-linecap="round" stroke-linejoin="round">
  <ellipse cx="80" cy="108" rx="40" ry="6" fill="#000" opacity=".1"/>
  <path d="M58 96h44v9q-22 6-44 0z" fill="#c62828"/>
  <path d="M18 54c2 30 28 47 62 47s60-17 62-47z" fill="#c62828"/>
  <path d="M32 79q48 24 96 0" fill="none" stroke="#fff3e0" stroke-width="2.5"/>
  <ellipse cx="80" cy="54" rx="62" ry="21" fill="#fff3e0"/>
  <ellipse cx="80" cy="55" rx="56" ry="17" fill="#ec7d24"/>
  <path d="M62 26q-6-5 0-10t0-10M80 22q-6-5 0-9t0-9" fill="none" stroke="#c9b79c" stroke-width="2.5"/>
  <path d="M54 56q8-9 16 0t16 0 14 2M60 63q8-6 15 1t20 0" fill="none" stroke="#fff0c9" stroke-width="4"/>
  <ellipse cx="44" cy="54" rx="12" ry="8" fill="#fffdf5"/>
  <ellipse cx="44" cy="54" rx="6" ry="4" fill="#f7b21e"/>
  <path d="M70 48c2-11 19-11 18 1q-1 4-5 5" fill="none" stroke="#f4805a" stroke-width="7"/>
  <path d="M73 40l3 4M81 37l-1 6M89 43l-4 3" fill="none" stroke="#ffe1d0" stroke-width="1.5"/>
  <path d="M104 44l15 2-2 12-15-2z" fill="#e9b45c" stroke="#b9772b" stroke-width="2"/>
  <path d="M98 63l4 1M64 44l-3-2M124 56l3-1M82 57l2-1" fill="none" stroke="#3f9a45" stroke-width="3.5"/>
  <path d="M110 64h3M52 65h2" fill="none" stroke="#b71c1c" stroke-width="4"/>
</svg>
