<svg xmlns="http://www.w3.org/2000/svg" viewBox="0 0 560 300">
  <defs>
    <g id="tomato">
      <ellipse rx="11" ry="10" fill="#d6402b"/>
      <path d="M0-10-6-12-3-8-6-5 0-6 6-5 3-8 6-12z" fill="#3f7a36"/>
    </g>
    <g id="jar">
      <rect y="6" width="24" height="36" rx="6" fill="#c23522"/>
      <rect x="3" width="18" height="7" rx="2" fill="#e2b24b"/>
      <rect x="4" y="19" width="16" height="12" rx="2" fill="#fff6e5"/>
    </g>
    <g id="crate">
      <use href="#tomato" x="14"/><use href="#tomato" x="35" y="-3"/><use href="#tomato" x="56" y="-1"/><use href="#tomato" x="76"/>
      <rect width="90" height="34" rx="2" fill="#c8955a"/>
      <path d="M0 11h90M0 23h90M8 0v34M82 0v34" stroke="#9c6c39" stroke-width="2"/>
    </g>
    <g id="window">
      <path d="M0 84V30a30 30 0 0 1 60 0v54z" fill="#6d4a36"/>
      <path d="M-24 14h22v70h-22zM62 14h22v70H62z" fill="#5f8f6b"/>
      <path d="M-13 20v60M73 20v60" stroke="#477253" stroke-width="14" stroke-dasharray="2 6"/>
      <g fill="#4c8a3f"><circle cx="12" cy="76" r="11"/><circle cx="30" cy="71" r="13"/><circle cx="48" cy="76" r="11"/></g>
      <rect x="-4" y="80" width="68" height="13" rx="2" fill="#b9603c"/>
    </g>
  </defs>

  <!-- The wall, the ground and a string of flags -->
  <rect width="560" height="300" fill="#f6dcae"/>
  <rect y="246" width="560" height="54" fill="#d99566"/>
  <use href="#window" x="58" y="58"/><use href="#window" x="442" y="48"/>
  <path d="M0 8q280 62 560 0" fill="none" stroke="#8a6242" stroke-width="1.5"/>
  <path d="m130 30 26 3-15 22zM268 39h26l-13 24zM404 33l26-3-10 25z" fill="#d6402b"/>
  <path d="m176 35 26 2-15 22zM314 39l26-2-11 24z" fill="#fffaf0"/>
  <path d="m222 38 26 1-14 23zM359 37l26-3-11 25z" fill="#5f8f6b"/>

  <!-- Crates -->
  <use href="#crate" x="22" y="238"/><use href="#crate" x="32" y="203"/>
  <use href="#tomato" x="128" y="276"/>

  <!-- A pot on its burner -->
  <path d="M180 140q-10-14 0-26t0-26M204 136q-10-14 0-28t0-30M228 140q-10-14 0-26t0-26" fill="none" stroke="#fffaf0" stroke-width="6" stroke-linecap="round"/>
  <path d="m170 232-10 42M238 232l10 42M164 258h80" stroke="#43352e" stroke-width="6" stroke-linecap="round"/>
  <path d="M182 255q-8-10 4-21 9 12 4 21zM200 255q-8-12 4-23 11 12 4 23zM218 255q-6-10 4-21 11 12 4 21z" fill="#f28a24"/>
  <path d="M158 172h-12v16h12M250 172h12v16h-12" fill="none" stroke="#6f777c" stroke-width="5" stroke-linejoin="round"/>
  <rect x="156" y="156" width="96" height="76" rx="10" fill="#a9b1b5"/>
  <ellipse cx="204" cy="158" rx="49" ry="9" fill="#c23522" stroke="#d3d8da" stroke-width="4"/>

  <!-- The table, with the mill and the jars -->
  <path d="M312 214v60M516 214v60" stroke="#7b5233" stroke-width="10"/>
  <rect x="290" y="198" width="248" height="30" rx="3" fill="#fffaf0"/>
  <path d="M290 203h248M290 223h248" stroke="#d6402b" stroke-opacity=".4" stroke-width="10"/>
  <path d="M299 213h239" stroke="#d6402b" stroke-opacity=".4" stroke-width="30" stroke-dasharray="10"/>
  <use href="#tomato" x="327" y="118"/><use href="#tomato" x="346" y="115"/>
  <path d="M310 120h54l-19 32h-16z" fill="#c2c9cc"/>
  <path d="M331 166h12v32h-12zM320 150h34l28 6v8l-28 6h-34z" fill="#7f888d"/>
  <path d="M320 160h-14v20h-14" fill="none" stroke="#43352e" stroke-width="4" stroke-linecap="round" stroke-linejoin="round"/>
  <path d="M378 166v16" stroke="#c23522" stroke-width="6"/>
  <path d="M356 181h46q-2 17-16 17h-14q-14 0-16-17z" fill="#3f76a6"/>
  <use href="#jar" x="416" y="156"/><use href="#jar" x="445" y="156"/><use href="#jar" x="474" y="156"/><use href="#jar" x="503" y="156"/>
</svg>
