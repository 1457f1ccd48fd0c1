<svg xmlns="http://www.w3.org/2000/svg" viewBox="0 0 160 120" stroke-linecap="round" stroke-linejoin="round">
  <ellipse cx="80" cy="108" rx="56" ry="6" fill="#000" opacity=".1"/>
  <ellipse cx="80" cy="78" rx="72" ry="31" fill="#3c8d40"/>
  <ellipse cx="80" cy="75" rx="63" ry="25" fill="#86c56f"/>
  <path d="M28 73l72-48" fill="none" stroke="#e9cf9a" stroke-width="2.5"/>
  <path d="M30 72l6-4m9-6l6-4m9-6l6-4" fill="none" stroke="#a3541c" stroke-width="13"/>
  <path d="M31 66l4 6m11-16l4 6m11-16l4 6" fill="none" stroke="#5a2a0e" stroke-width="2.5"/>
  <path d="M44 83l72-48" fill="none" stroke="#e9cf9a" stroke-width="2.5"/>
  <path d="M46 82l6-4m9-6l6-4m9-6l6-4" fill="none" stroke="#a3541c" stroke-width="13"/>
  <path d="M47 76l4 6m11-16l4 6m11-16l4 6" fill="none" stroke="#5a2a0e" stroke-width="2.5"/>
  <path d="M66 88l72-48" fill="none" stroke="#e9cf9a" stroke-width="2.5"/>
  <path d="M68 87l6-4m9-6l6-4m9-6l6-4" fill="none" stroke="#a3541c" stroke-width="13"/>
  <path d="M69 81l4 6m11-16l4 6m11-16l4 6" fill="none" stroke="#5a2a0e" stroke-width="2.5"/>
  <ellipse cx="124" cy="92" rx="22" ry="13" fill="#fffdf5"/>
  <ellipse cx="124" cy="90" rx="17" ry="8" fill="#b5651d"/>
  <path d="M116 89h1M124 92h1M129 87h1" fill="none" stroke="#f0c987" stroke-width="3"/>
  <ellipse cx="92" cy="94" rx="10" ry="6" fill="#e2f2b8" stroke="#3f8a3a" stroke-width="2.5"/>
</svg>
