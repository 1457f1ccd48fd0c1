<svg xmlns="http://www.w3.org/2000/svg" viewBox="0 0 160 120" stroke-linecap="round" stroke-linejoin="round">
  <ellipse cx="80" cy="108" rx="40" ry="6" fill="#000" opacity=".1"/>
  <path d="M58 96h44v9q-22 6-44 0z" fill="#2c6fb7"/>
  <path d="M18 54c2 30 28 47 62 47s60-17 62-47z" fill="#2c6fb7"/>
  <path d="M32 79q48 24 96 0" fill="none" stroke="#f1f6fb" stroke-width="2.5"/>
  <ellipse cx="80" cy="54" rx="62" ry="21" fill="#f1f6fb"/>
  <ellipse cx="80" cy="55" rx="56" ry="17" fill="#e2b46a"/>
  <path d="M62 26q-6-5 0-10t0-10M80 22q-6-5 0-9t0-9" fill="none" stroke="#c9b79c" stroke-width="2.5"/>
  <path d="M40 56q8-9 16 0t16 0M44 62q8-7 16 1t18 1M48 49q8-8 16-1t16-1" fill="none" stroke="#fbe38a" stroke-width="4"/>
  <ellipse cx="96" cy="47" rx="9" ry="8" fill="#fffdf5" stroke="#e6d6b4"/>
  <ellipse cx="113" cy="53" rx="9" ry="8" fill="#fffdf5" stroke="#e6d6b4"/>
  <ellipse cx="95" cy="60" rx="9" ry="8" fill="#fffdf5" stroke="#e6d6b4"/>
  <path d="M76 55l4-2M64 43l4 1M110 64l4-1M124 56h2M56 58h2" fill="none" stroke="#3f9a45" stroke-width="3.5"/>
  <path d="M112 40l36-30M118 43l35-26" fill="none" stroke="#7a4a24" stroke-width="3.5"/>
</svg>
