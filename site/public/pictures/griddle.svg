<svg xmlns="http://www.w3.org/2000/svg" viewBox="0 0 160 120" stroke-linecap="round" stroke-linejoin="round">
  <ellipse cx="80" cy="108" rx="56" ry="6" fill="#000" opacity=".1"/>
  <ellipse cx="80" cy="78" rx="72" ry="31" fill="#7b5cb8"/>
  <ellipse cx="80" cy="75" rx="63" ry="25" fill="#b8a2e3"/>
  <path d="M28 74l44-20 42 18-44 22z" fill="#e9b967" stroke="#c98a3a" stroke-width="4"/>
  <path d="M34 62l46-19 36 20-44 19z" fill="#f7d58c" stroke="#d69c48" stroke-width="4"/>
  <ellipse cx="62" cy="61" rx="7" ry="3" fill="#b9722a"/>
  <ellipse cx="84" cy="54" rx="6" ry="2.5" fill="#b9722a"/>
  <ellipse cx="92" cy="65" rx="7" ry="3" fill="#b9722a"/>
  <ellipse cx="73" cy="72" rx="5" ry="2.5" fill="#b9722a"/>
  <path d="M106 86q2 20 22 20t22-20z" fill="#dfe3e6"/>
  <ellipse cx="128" cy="86" rx="22" ry="9" fill="#f7f9fa"/>
  <ellipse cx="128" cy="86" rx="18" ry="6.5" fill="#d4561c"/>
  <path d="M124 85l5 1" fill="none" stroke="#3f9a45" stroke-width="3.5"/>
</svg>
