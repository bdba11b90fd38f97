<defs>
  <pattern id="foxing" width="230" height="210" patternUnits="userSpaceOnUse" patternTransform="rotate(31)">
    <path d="M12 20h3M70 64h1M131 15h6M206 71h1M38 126h5M112 98h1M173 151h3M86 190h1M15 181h1M218 198h2" stroke="#c9b284" stroke-width="2" stroke-linecap="round" opacity=".7"/>
  </pattern>
  <g id="roundel">
    <circle r="86" fill="#48664b" stroke="#48664b" stroke-width="17" pathLength="56" stroke-dasharray="0 2" stroke-linecap="round"/>
    <circle r="78" fill="none" stroke="#dfb254" stroke-width="2.5"/>
  </g>
  <path id="title-arch" d="M80 462Q1000 290 1920 462"/>
  <text id="title" font-size="172" font-weight="bold" textLength="1780" lengthAdjust="spacingAndGlyphs"><textPath href="#title-arch" startOffset="35" textLength="1780" lengthAdjust="spacingAndGlyphs">MIDNIGHT CALLERS</textPath></text>
  <g id="flourish" fill="none" stroke-linecap="round">
    <path d="M0 0C50-36 84 34 128 10C160-8 140-44 118-30C96-14 130 30 180 14C214 2 226-6 262-6" stroke="#48664b" stroke-width="6"/>
    <path d="M262-16h52v20h-52l-14-7v-6z" fill="#ae4434" stroke="#241c19" stroke-width="2"/>
    <path d="M314-11h26v10h-26zM340-6a6 6 0 1 0 12 0a6 6 0 1 0-12 0" fill="#dfb254" stroke="#241c19" stroke-width="2"/>
    <use href="#leaf" color="#86a468" transform="translate(50 -8)rotate(-52)scale(.6)"/>
    <use href="#leaf" color="#6f9460" transform="translate(176 14)rotate(16)scale(.7)"/>
  </g>
</defs>
<text x="560" y="104" font-size="29" font-weight="bold" fill="#241c19" textLength="880">THE NIGHT OPERATOR’S TESTED SEEDS</text>
<text x="730" y="216" font-size="112" font-weight="bold" fill="#48664b" textLength="540">HARDY</text>
<use href="#flourish" transform="translate(1300 182)"/>
<use href="#flourish" transform="translate(700 182)scale(-1 1)"/>
<g stroke-linejoin="round">
  <use href="#title" x="9" y="9" fill="#2b4154" stroke="#2b4154" stroke-width="7"/>
  <use href="#title" fill="#efe2c1" stroke="#efe2c1" stroke-width="11"/>
  <use href="#title" fill="#ae4434" stroke="#ae4434" stroke-width="4"/>
</g>
