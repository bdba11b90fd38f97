<g id="mallow-petal">
  <path d="M0 0C-9-5-22-13-20-22Q-18-28-12-27Q-8-32-2-30L0-28.5L2-30Q8-32 12-27Q18-28 20-22C22-13 9-5 0 0Z" fill="currentColor" stroke="#4a2528"/>
  <path d="M-16-22Q0-31 16-22Q0-26-16-22Z" fill="#fbf1da" opacity=".5"/>
  <path d="M0-8V-22M-3-8L-9-20M3-8L9-20" fill="none" stroke="#5c1f2c" stroke-width=".7" opacity=".6"/>
  <path d="M0 0L-8-11L-3-10L0-16L3-10L8-11Z" fill="#6b2237" opacity=".8"/>
</g>
<g id="mallow">
  <use href="#mallow-petal" transform="rotate(0)"/><use href="#mallow-petal" transform="rotate(72)"/>
  <use href="#mallow-petal" transform="rotate(144)"/><use href="#mallow-petal" transform="rotate(216)"/>
  <use href="#mallow-petal" transform="rotate(288)"/>
  <circle r="4.8" fill="#f0d67e" stroke="#7a5426" stroke-width="1.4" stroke-dasharray="1 1.5"/>
</g>
<g id="daisy-petals" fill="currentColor" stroke="#54391f" stroke-width=".8">
  <path d="M0-5C-7-14-7-28 0-31C7-28 7-14 0-5ZM0 5C-7 14-7 28 0 31C7 28 7 14 0 5Z"/>
  <path d="M0-10V-21M0 10V21" opacity=".45"/>
</g>
<g id="daisy">
  <use href="#daisy-petals" transform="rotate(0)"/><use href="#daisy-petals" transform="rotate(51.4)"/>
  <use href="#daisy-petals" transform="rotate(102.9)"/><use href="#daisy-petals" transform="rotate(154.3)"/>
  <use href="#daisy-petals" transform="rotate(205.7)"/><use href="#daisy-petals" transform="rotate(257.1)"/>
  <use href="#daisy-petals" transform="rotate(308.6)"/>
  <circle r="9.5" fill="#c48430" stroke="#54391f"/>
  <circle r="5.5" fill="#7a4a22" stroke="#f0d67e" stroke-width="1.8" stroke-dasharray="1.5 2"/>
</g>
<g id="poppy-petal">
  <path d="M0 2C-14-2-26-10-22-20Q-17-28-8-28Q0-33 8-28Q17-28 22-20C26-10 14-2 0 2Z" fill="currentColor" stroke="#3d2528"/>
  <path d="M-7-13L-12-23M0-14V-26M7-13L12-23" fill="none" stroke="#fbf1da" stroke-width="1.2" opacity=".5"/>
</g>
<g id="poppy">
  <use href="#poppy-petal" transform="rotate(90)"/><use href="#poppy-petal" transform="rotate(270)"/>
  <use href="#poppy-petal" transform="rotate(0)scale(.92)"/><use href="#poppy-petal" transform="rotate(180)scale(.92)"/>
  <circle r="10" fill="none" stroke="#2e2430" stroke-width="4" stroke-dasharray="1.3 1.85"/>
  <circle r="6.5" fill="#a9bd7f" stroke="#2e2430" stroke-width="2.5"/>
</g>
<path id="rays" d="M0-32L5-5L32 0L5 5L0 32L-5 5L-32 0L-5-5Z" fill="#f4cf6a" stroke="#f4cf6a" stroke-width="1.2"/>
<g id="glory">
  <circle r="27" fill="#dfb254"/>
  <use href="#rays" transform="rotate(0)"/>
  <use href="#rays" transform="rotate(15)"/>
  <use href="#rays" transform="rotate(30)"/>
  <use href="#rays" transform="rotate(45)"/>
  <use href="#rays" transform="rotate(60)"/>
  <use href="#rays" transform="rotate(75)"/>
</g>
<g id="furled" stroke="#3d2528">
  <path d="M0 16C-17 8-17-12-11-25Q-6-22-4-25Q0-32 4-25Q7-22 12-24C17-10 17 8 0 16Z" fill="currentColor"/>
  <path d="M-11-25C2-18 9-4 3 14C15 6 16-10 12-24Q6-22 2-15" fill="#4a2528" fill-opacity=".22"/>
  <path d="M-9-14Q-10-4-6 4" fill="none" stroke="#fbf1da" stroke-width="1.6" opacity=".6"/>
  <path d="M0 19C-10 17-15 8-15-1Q-8 3-5 8Q-3 1 0-3Q3 1 5 8Q8 3 15-1C15 8 10 17 0 19Z" fill="#7c9c62" stroke="#22301f"/>
</g>
<g id="bud" stroke="#22301f">
  <path d="M0 8C-13 5-12-10 0-19C12-10 13 5 0 8Z" fill="#b4c585"/>
  <path d="M0 8Q-7-5 0-19Q7-5 0 8" fill="#93ad6c" stroke-width=".7"/>
  <path d="M0 11Q-11 10-14 0Q-5 1 0 5Q5 1 14 0Q11 10 0 11Z" fill="#64885a"/>
</g>
<g id="scale" stroke="#2e2430">
  <path d="M-1 15C-14 13-15-4 1-25C5-14 13-6 12 4Q11 14-1 15Z" fill="#a3b479"/>
  <path d="M1-25C4-16 9-10 11-3L5-8L1-1L-3-8L-9-4Q-7-14 1-25Z" fill="#93648a" stroke-width=".6"/>
</g>
<g id="leaf" stroke="#1f2d20">
  <path d="M0 5Q8-1 14-1Q19-12 30-12L32-15Q40-13 46-14L49-16Q56-12 62-12L66-13Q71-8 77-7L81-7Q90 1 100 9Q90 8 83 10L80 8Q72 12 66 12L63 10Q55 14 48 14L45 12Q37 14 31 13Q19 12 14 2Q8 3 0 8Z" fill="currentColor" vector-effect="non-scaling-stroke"/>
  <path d="M14 1Q55-6 100 9Q90 8 83 10L80 8Q72 12 66 12L63 10Q55 14 48 14L45 12Q37 14 31 13Q19 12 14 1Z" fill="#1f2d20" stroke="none" opacity=".2"/>
  <path d="M12 1Q55-6 96 7M23-1L35-11M37-2L51-12M52-1L66-9M67 0L78-4M23-1L34 10M37-2L50 10M52-1L65 9M67 0L78 7" fill="none" stroke="#d5dfa8" stroke-width=".9" opacity=".75" vector-effect="non-scaling-stroke"/>
</g>
