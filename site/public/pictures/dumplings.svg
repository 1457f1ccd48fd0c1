<svg xmlns="http://www.w3.org/2000/svg" viewBox="0 0 160 120" stroke-linecap="round" stroke-linejoin="round">
  <ellipse cx="80" cy="108" rx="52" ry="6" fill="#000" opacity=".1"/>
  <path d="M20 64v24c6 26 114 26 120 0V64z" fill="#cf9a52"/>
  <path d="M21 78c10 24 108 24 118 0" fill="none" stroke="#a8732f" stroke-width="2.5"/>
  <ellipse cx="80" cy="64" rx="60" ry="22" fill="#ebc587"/>
  <ellipse cx="80" cy="65" rx="53" ry="17" fill="#8f6228"/>
  <path d="M61 55c-2-14 10-20 19-27 9 7 21 13 19 27q-19 10-38 0z" fill="#fffaee" stroke="#e2d2b2" stroke-width="1.5"/>
  <path d="M80 31q-8 7-10 15M80 31v16M80 31q8 7 10 15" fill="none" stroke="#e2d2b2" stroke-width="2"/>
  <path d="M37 71c-2-14 10-20 19-27 9 7 21 13 19 27q-19 10-38 0z" fill="#fffaee" stroke="#e2d2b2" stroke-width="1.5"/>
  <path d="M56 47q-8 7-10 15M56 47v16M56 47q8 7 10 15" fill="none" stroke="#e2d2b2" stroke-width="2"/>
  <path d="M85 71c-2-14 10-20 19-27 9 7 21 13 19 27q-19 10-38 0z" fill="#fffaee" stroke="#e2d2b2" stroke-width="1.5"/>
  <path d="M104 47q-8 7-10 15M104 47v16M104 47q8 7 10 15" fill="none" stroke="#e2d2b2" stroke-width="2"/>
  <path d="M48 32q-6-5 0-10t0-10M112 32q-6-5 0-10t0-10" fill="none" stroke="#c9b79c" stroke-width="2.5"/>
</svg>
