<svg xmlns="http://www.w3.org/2000/svg" viewBox="-150 -650 3636 1700"
  width="727" height="340" font-family="sans-serif"
  font-size="50" text-anchor="middle" stroke-linejoin="round" stroke-linecap="round">
<rect x="-150" y="-650" width="3636" height="1700" fill="#ffffff"/>
<clipPath id="paper"><path d="M0,0 L400,0 L400,-500 L0,-500 Z"/></clipPath>
<g clip-path="url(#paper)">
<path d="M0,-200 L300,-200 Z" fill="#e0e5e8" fill-rule="evenodd"/>
<path d="M0,0 L0,-500 M100,0 L100,-500 M200,0 L200,-500 M300,0 L300,-500 M400,0 L400,-500 M0,0 L400,0 M0,-100 L400,-100 M0,-200 L400,-200 M0,-300 L400,-300 M0,-400 L400,-400 M0,-500 L400,-500 " fill="none" stroke="#b3cde0" stroke-width="3"/>
<path d="M0,-200 L300,-200 Z" fill="none" stroke="#263238" stroke-width="10"/>
</g>
<path d="M0,0 L400,0 L400,-500 L0,-500 Z" fill="none" stroke="#607d8b" stroke-width="5"/>
<text x="0" y="78" fill="#607d8b">0</text>
<text x="-65" y="18" fill="#607d8b">0</text>
<text x="-65" y="-482" fill="#607d8b">5</text>
<path d="M0,-500 L400,-500" stroke="#2e7d32" stroke-width="10"/>
<path d="M-30,-500 L0,-555 L30,-500 Z M370,-500 L400,-555 L430,-500 Z" fill="#2e7d32"/>
<path d="M-40,-140 L40,-140 L40,-60 L-40,-60 Z" fill="none" stroke="#263238" stroke-width="8"/>
<path class="best" d="M300,-100 L400,-200 L400,-300 L400,-500" fill="none" stroke="#1565c0" stroke-width="22"/>
<circle cx="300" cy="-100" r="21" fill="#1565c0"/>
<circle cx="400" cy="-200" r="21" fill="#1565c0"/>
<circle cx="400" cy="-300" r="21" fill="#1565c0"/>
<circle cx="400" cy="-500" r="21" fill="#1565c0"/>
<path class="student" d="M0,-100 L0,-100 L100,-100 L300,-100 L400,-150" fill="none" stroke="#8e24aa" stroke-width="12"/>
<circle cx="0" cy="-100" r="15" fill="#8e24aa"/>
<circle cx="0" cy="-100" r="15" fill="#8e24aa"/>
<circle cx="100" cy="-100" r="15" fill="#8e24aa"/>
<circle cx="300" cy="-100" r="15" fill="#8e24aa"/>
<circle cx="400" cy="-150" r="15" fill="#8e24aa"/>
<g fill="none" stroke="#ff8f00" stroke-width="8">
<path class="better" d="M0,-100 L100,-100" stroke-dasharray="16 20"/>
<circle cx="100" cy="-100" r="27"/></g>
<g fill="none" stroke="#ff8f00" stroke-width="8">
<path class="better" d="M300,-100 L400,-200" stroke-dasharray="16 20"/>
<circle cx="400" cy="-200" r="27"/></g>
<path class="spoiled" d="M358,-192 L442,-108 M358,-108 L442,-192" stroke="#d50000" stroke-width="14"/>
<circle class="loss" cx="0" cy="-100" r="38" fill="#fff176"
  stroke="#8e24aa" stroke-width="5"/>
<text x="0" y="-82" fill="#000000">1</text>

<g stroke="#ffffff" stroke-width="14" paint-order="stroke">
<text x="250" y="-432" fill="#2e7d32">F</text>
</g>
<text x="0" y="200" font-size="65" text-anchor="start">Par is 4 turns.</text>
<text x="0" y="300" font-size="65" text-anchor="start">Par from 0,1 is 5 turns.</text>
<text x="0" y="400" font-size="65" text-anchor="start">Bo: crashed on move 4, with 0 of 1 checkpoint passed. Began at 0,1.</text>
<text x="0" y="500" font-size="65" text-anchor="start">Square: where the run began. Green: the checkpoints, with F for the finish.</text>
<text x="0" y="600" font-size="65" text-anchor="start">Purple: the student&#39;s moves.</text>
<text x="0" y="700" font-size="65" text-anchor="start">Yellow: the turns lost by the moves that end there.</text>
<text x="0" y="800" font-size="65" text-anchor="start">Red cross: the move that spoiled the run.</text>
<text x="0" y="900" font-size="65" text-anchor="start">Dashed: a better move, which ends in a ring.</text>
<text x="0" y="1000" font-size="65" text-anchor="start">Blue: the best finish after move 3, for 6 turns in all.</text>
</svg>
