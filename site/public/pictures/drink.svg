<svg xmlns="http://www.w3.org/2000/svg" viewBox="0 0 160 120" stroke-linecap="round" stroke-linejoin="round">
  <ellipse cx="80" cy="108" rx="46" ry="6" fill="#000" opacity=".1"/>
  <ellipse cx="78" cy="98" rx="54" ry="12" fill="#e9e2d0"/>
  <ellipse cx="78" cy="96" rx="50" ry="10" fill="#fffdf5"/>
  <path d="M110 52c28-4 26 32-4 30" fill="none" stroke="#e9e2d0" stroke-width="8"/>
  <path d="M42 42c0 34 8 56 36 56s36-22 36-56z" fill="#fffdf5" stroke="#e9e2d0" stroke-width="2"/>
  <ellipse cx="78" cy="42" rx="36" ry="11" fill="#e9e2d0"/>
  <ellipse cx="78" cy="43" rx="31" ry="8" fill="#7a4220"/>
  <path d="M60 76q18-12 36 0M70 71l-4-7M78 70v-8M86 71l4-7M72 79l6-8 6 8" fill="none" stroke="#2e7d4f" stroke-width="3"/>
  <path d="M70 26q-6-5 0-10t0-10M88 26q-6-5 0-10t0-10" fill="none" stroke="#c9b79c" stroke-width="2.5"/>
</svg>
