<style>
text { font-family: system-ui, "Segoe UI", Helvetica, Arial, sans-serif; fill: #e8edf4 }
.dim { fill: #9aa9bd }
.middle { text-anchor: middle }
.end { text-anchor: end }
.card { fill: #1a2332 }
.rod { fill: #d9a950; stroke: #4d3810; stroke-width: 1.5 }
.rod .web { stroke: #a67c2e; stroke-width: 4 }
.number { font-size: 26px; font-weight: 700; text-anchor: middle }
.wheel { fill: #2a3648; stroke: #4b5b72; stroke-width: 5; stroke-dasharray: 6 6 }
.arm { stroke: #93a1b5; stroke-width: 38; stroke-linecap: round }
.pin { fill: #eef2f7; stroke: #39455a; stroke-width: 2 }
.title { font-size: 17px; font-weight: 700 }
.rule { fill: none; stroke: #4b5b72; stroke-width: 1.5 }
.cursor { stroke: #fff; stroke-width: 3; stroke-linecap: round }
.ring { fill: none; stroke: #9aa9bd; stroke-width: 1.5; stroke-dasharray: 5 5 }
</style>
<defs>
<linearGradient id="steel"><stop stop-color="#8793a3"/><stop offset=".35" stop-color="#eef2f7"/><stop offset="1" stop-color="#7a8696"/></linearGradient>
<pattern id="casting" width="7" height="7" patternUnits="userSpaceOnUse" patternTransform="rotate(45)"><rect width="7" height="7" fill="#4b5b72"/><rect width="2" height="7" fill="#62748e"/></pattern>
<radialGradient id="flash"><stop stop-color="#fff"/><stop offset=".35" stop-color="#ffe680" stop-opacity=".8"/><stop offset="1" stop-color="#ffb52e" stop-opacity="0"/></radialGradient>
<path id="port" d="M-22 0V-9Q-22-22-36-22H-51" fill="none" stroke-width="17"/>
<g id="head">
<path d="M-50 0V-32Q-50-38-44-38H44Q50-38 50-32V0z" fill="url(#casting)"/>
<use href="#port" stroke="#0b1018"/>
<use href="#port" stroke="#0b1018" transform="scale(-1 1)"/>
<path d="M-4 0V-30H-7V-40H7V-30H4V0z" fill="url(#steel)"/>
<rect x="-4" y="-58" width="8" height="18" rx="2" fill="#f7f3ea"/>
<path d="M0-58V-63M0 0V5" stroke="#c9d2de" stroke-width="2.5"/>
</g>
<path id="valve" d="M-35 1Q-24-2-24-10V-64H-31V-68H-13V-64H-20V-10Q-20-2-9 1V3H-35z" fill="#e3e9f1" stroke="#1c2533" stroke-width=".7"/>
<path id="spring" d="M-8 0H8L-8-4.3L8-8.7L-8-13L8-17.3L-8-21.7L8-26H-8" fill="none" stroke="#8fa1b8" stroke-width="2" stroke-linejoin="round"/>
<g id="piston">
<path d="M-39.5 24V-26H39.5V24H30V8Q30-12 14-13H-14Q-30-12-30 8V24z" fill="url(#steel)"/>
<path d="M-40-20h7M-40-14h7M-40-8h7M40-20h-7M40-14h-7M40-8h-7" stroke="#1c2533" stroke-width="2.5"/>
<path d="M-12-14H12L7 0H-7z" fill="#c3ccd8"/>
<circle r="6.5" fill="#eef2f7" stroke="#39455a" stroke-width="2"/>
</g>
<g id="spark">
<circle cy="7" r="46" fill="url(#flash)"/>
<path d="M0-9L4 2L18-4L8 6L26 11L7 12L12 26L0 15L-12 26L-7 12L-26 11L-8 6L-18-4L-4 2z" fill="#fffbe0"/>
</g>
<g id="shaft"><circle r="13" fill="#5d6c82" stroke="#1c2533" stroke-width="2"/><rect x="-2.5" y="-13" width="5" height="7" fill="#1c2533"/></g>
<path id="burst" d="M0-11L2.8-4.5L9.5-5.5L5.5 0L9.5 5.5L2.8 4.5L0 11L-2.8 4.5L-9.5 5.5L-5.5 0L-9.5-5.5L-2.8-4.5z" fill="#ffe680" stroke="#111823"/>
<path id="arrow" d="M-4.5 0V-72H-15L0-100L15-72H4.5V0z"/>
</defs>
