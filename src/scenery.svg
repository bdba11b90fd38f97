<path id="star" d="M0-12Q1.5-1.5 12 0Q1.5 1.5 0 12Q-1.5 1.5-12 0Q-1.5-1.5 0-12Z" fill="#dfb254" opacity=".7"/>
<g id="moon">
  <circle r="128" fill="#f8efd6" opacity=".06"/>
  <circle r="112" fill="#f8efd6" opacity=".09"/>
  <circle r="96" fill="#ecdcab"/>
  <path d="M40-87A96 96 0 1 1-79 55A104 104 0 0 0 40-87Z" fill="#d6bf86"/>
  <g fill="none" stroke="#2b4154" stroke-linecap="round">
    <circle r="88" stroke-width="1.5"/>
    <circle r="78" stroke-width="11" pathLength="120" stroke-dasharray=".8 9.2" stroke-dashoffset=".4" stroke-linecap="butt"/>
    <path d="M-46-6q13 13 26 0M20-6q13 13 26 0M-22 36q22 17 44 0" stroke-width="3"/>
  </g>
  <path d="M-3 14L0-70L3 14ZM0-52L8-34L0-25L-8-34Z" fill="#2b4154"/>
  <circle r="6" fill="#2b4154"/>
  <path d="M-60 22a10 7 0 1 0 20 0a10 7 0 1 0-20 0M40 22a10 7 0 1 0 20 0a10 7 0 1 0-20 0" fill="#d9687a" opacity=".4"/>
</g>
<g id="houses">
  <path d="M0 9V-50L34-84L50-68V-90H60V-58L68-50V-36H92V-74L108-98H170V-114H181V-98H192L208-74V-30H236V-58L270-96L304-58V-44H322V-66L336-86H348V-102H358V-86H410L424-66V-26H451V9Z"/>
  <path d="M222 0V-168M200-156H244M205-142H239" fill="none" stroke="#21323f" stroke-width="4"/>
  <path d="M222-158Q447-100 672-158M222-144Q447-84 672-144" fill="none" stroke="#21323f" stroke-width="1.5"/>
</g>
<g id="town" fill="#21323f">
  <use href="#houses" x="-1350"/><use href="#houses" x="-900"/><use href="#houses" x="-450"/>
  <use href="#houses"/><use href="#houses" x="450"/>
  <path d="M-842 0V-140L-816-262L-790-140V0Z"/>
</g>
<pattern id="grit" width="190" height="170" patternUnits="userSpaceOnUse" patternTransform="rotate(17)">
  <path d="M12 20h5M70 44h2M131 15h7M166 71h2M38 96h8M102 88h3M143 131h5M66 150h2M15 141h1M178 158h3M98 128h1" stroke="#56402f" stroke-width="5" stroke-linecap="round"/>
  <path d="M44 58h6M110 50h1M150 100h8M80 10h3M30 120h1M112 158h6" stroke="#2e211b" stroke-width="6" stroke-linecap="round"/>
</pattern>
