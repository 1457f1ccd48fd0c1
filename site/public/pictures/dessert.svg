<svg xmlns="http://www.w3.org/2000/svg" viewBox="0 0 160 120" stroke-linecap="round" stroke-linejoin="round">
  <ellipse cx="80" cy="108" rx="34" ry="6" fill="#000" opacity=".1"/>
  <path d="M62 98h36v8q-18 5-36 0z" fill="#2f9e8f"/>
  <path d="M38 70C50 40 66 12 80 12s30 28 42 58z" fill="#fdf6f0"/>
  <path d="M80 12C66 12 50 40 38 70h28q2-34 14-58z" fill="#f0628c"/>
  <path d="M80 12c14 0 30 28 42 58H96q-4-36-16-58z" fill="#62bd62"/>
  <path d="M67 22q13-20 26 0-2 10-8 5-4 12-9 1-7 4-9-6z" fill="#f9cf3a"/>
  <path d="M44 66h1M53 64h1M62 66h1M100 65h1M109 66h1" fill="none" stroke="#7d2320" stroke-width="8"/>
  <path d="M76 65h8" fill="none" stroke="#3a2a26" stroke-width="8"/>
  <path d="M28 68h104c-2 22-24 34-52 34S30 90 28 68z" fill="#7fd1c0"/>
  <path d="M28 69h104" fill="none" stroke="#2f9e8f" stroke-width="4"/>
  <path d="M124 64l18-32" fill="none" stroke="#b4bcc2" stroke-width="5"/>
</svg>
