svg { overflow: visible; }

.coat { fill: var(--coat); }
.coat.dark { fill: color-mix(in srgb, var(--coat) 78%, #0b1226); }
.cream { fill: #f4f1ec; }
.cream.dark { fill: #d9dae2; }
.white { fill: #fff; }
.inner-ear { fill: #efd2cd; }
.nose { fill: #191b26; }
.mouth { fill: #5c2335; }
.tongue { fill: #f08a9b; }
.iris { fill: var(--eyes); }
.bandana { fill: var(--voice); stroke: rgb(10 20 50 / 0.25); stroke-linejoin: round; }
.shadow { fill: rgb(24 40 96 / 0.3); }

.line, .seams, .eaves, .drift, .ripple { fill: none; stroke-linecap: round; stroke-linejoin: round; }
.line { stroke: #191b26; stroke-width: 1.5; }
.planks { fill: #8a4b36; }
.seams { stroke: #6d3929; stroke-width: 1.5; }
.eaves { stroke: #4e291f; stroke-width: 8; }
.drift { stroke: #f4f7ff; stroke-width: 9; }
.window { fill: #ffd98a; stroke: #4e291f; stroke-width: 4; }
.ripple { stroke: var(--voice); stroke-width: 3; pointer-events: none; translate: calc(var(--ripple) * 7px) 0; }

/* Each dog's place in the yard puts its fidgets out of step with the others'. */
@media (prefers-reduced-motion: no-preference) {
  .tail { transform-origin: 84px 110px; animation: wag 1.1s calc(var(--place) * -0.37s) ease-in-out infinite alternate; }
  .tilt { transform-origin: 0 20px; animation: tilt 11s calc(var(--place) * -3.3s) ease-in-out infinite; }
  .figure .eye { transform-origin: 0 -3px; animation: blink 5s calc(var(--place) * -1.7s) infinite; }
  .lift { animation: lift 0.35s ease-out; }
  .ripple { translate: none; transform-origin: 36px 6px; animation: ripple 1.2s calc(var(--ripple) * -0.4s) linear infinite; }
}

@keyframes wag { from { rotate: -5deg; } to { rotate: 7deg; } }
@keyframes tilt { 0%, 72%, 96% { rotate: 0deg; } 76%, 92% { rotate: 9deg; } }
@keyframes blink { 0%, 96%, 100% { scale: 1 1; } 98% { scale: 1 0.1; } }
@keyframes lift { from { rotate: 40deg; } }
@keyframes ripple { from { scale: 0.7; } 60% { opacity: 0.9; } to { scale: 3; opacity: 0; } }
