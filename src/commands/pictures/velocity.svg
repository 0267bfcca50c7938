<svg xmlns="http://www.w3.org/2000/svg" viewBox="-150 -650 3600 1200"
  width="720" height="240" font-family="sans-serif"
  font-size="50" text-anchor="middle" stroke-linejoin="round" stroke-linecap="round">
<rect x="-150" y="-650" width="3600" height="1200" fill="#ffffff"/>
<clipPath id="paper"><path d="M0,0 L400,0 L400,-500 L0,-500 Z"/></clipPath>
<g clip-path="url(#paper)">
<path d="M0,-200 L300,-200 Z" fill="#e0e5e8" fill-rule="evenodd"/>
<path d="M0,0 L0,-500 M100,0 L100,-500 M200,0 L200,-500 M300,0 L300,-500 M400,0 L400,-500 M0,0 L400,0 M0,-100 L400,-100 M0,-200 L400,-200 M0,-300 L400,-300 M0,-400 L400,-400 M0,-500 L400,-500 " fill="none" stroke="#b3cde0" stroke-width="3"/>
<path d="M0,-200 L300,-200 Z" fill="none" stroke="#263238" stroke-width="10"/>
</g>
<path d="M0,0 L400,0 L400,-500 L0,-500 Z" fill="none" stroke="#607d8b" stroke-width="5"/>
<text x="0" y="78" fill="#607d8b">0</text>
<text x="-65" y="18" fill="#607d8b">0</text>
<text x="-65" y="-482" fill="#607d8b">5</text>
<path d="M0,-500 L400,-500" stroke="#2e7d32" stroke-width="10"/>
<path d="M-30,-500 L0,-555 L30,-500 Z M370,-500 L400,-555 L430,-500 Z" fill="#2e7d32"/>
<path d="M0,0 L100,0 L300,-100 L400,-300 L400,-500 M-40,-40 L40,-40 L40,40 L-40,40 Z" fill="none" stroke="#1565c0" stroke-width="8"/>
<circle cx="0" cy="0" r="15" fill="#1565c0"/>
<circle cx="100" cy="0" r="15" fill="#1565c0"/>
<circle cx="300" cy="-100" r="15" fill="#1565c0"/>
<circle cx="400" cy="-300" r="15" fill="#1565c0"/>
<circle cx="400" cy="-500" r="15" fill="#1565c0"/>
<circle class="braking" cx="300" cy="0" r="38" fill="#ffb74d"
  stroke="#1565c0" stroke-width="0"/>
<text x="300" y="18" fill="#000000">2</text>
<circle class="braking" cx="300" cy="-100" r="38" fill="#ffb74d"
  stroke="#1565c0" stroke-width="8"/>
<text x="300" y="-82" fill="#000000">2</text>
<circle class="braking" cx="300" cy="-400" r="38" fill="#ffb74d"
  stroke="#1565c0" stroke-width="0"/>
<text x="300" y="-382" fill="#000000">2</text>
<circle class="braking" cx="300" cy="-300" r="38" fill="#ffb74d"
  stroke="#1565c0" stroke-width="0"/>
<text x="300" y="-282" fill="#000000">2</text>

<g stroke="#ffffff" stroke-width="14" paint-order="stroke">
<text x="250" y="-432" fill="#2e7d32">F</text>
</g>
<text x="0" y="200" font-size="65" text-anchor="start">Par is 4 turns. The speed limit is 2.</text>
<text x="0" y="300" font-size="65" text-anchor="start">Blue: a fastest run, from the square. Green: the checkpoints, with F for the finish.</text>
<text x="0" y="400" font-size="65" text-anchor="start">Orange: where a counter with velocity 2,0 has to brake at once, or crash.</text>
<text x="0" y="500" font-size="65" text-anchor="start">Braking is shown only for runs from the start.</text>
</svg>
