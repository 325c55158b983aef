.picture { display: block; width: 100%; height: auto }

.day { --sky: #d5f0fb; --sun: #ffd24d; --cloud: #fff }
.twilight { --sky: #fbd3b4; --sun: #ff9950; --cloud: #ffeadb }
.night { --sky: #23345f; --sun: #f1f0dc; --cloud: #374a7a }
.sky { fill: var(--sky); transition: fill 0.6s }
.sun { fill: var(--sun); stroke: var(--sun); stroke-width: 16; stroke-opacity: 0.25; transition: all 0.6s }
.cloud { stroke: var(--cloud); stroke-width: 26; stroke-linecap: round; transition: stroke 0.6s }

.water { fill: var(--water); shape-rendering: crispEdges }
.foam { fill: #b5ecf7 }
.ground { fill: var(--sand); stroke: #b8955e; stroke-width: 2.5; stroke-linejoin: round }
.stratum { fill: #a97c3a1c }
.grass { stroke: #6db356; stroke-width: 14; stroke-linecap: round }
.ruler { fill: #5d4519; font-size: 11px; text-anchor: end; dominant-baseline: middle }

.rock rect { fill: #6c7683; stroke: #3f4752; stroke-width: 2 }
.rock.pale rect { fill: #838d99 }
.rock path { stroke: #fff6; stroke-width: 3; stroke-linecap: round }

.sprite { width: var(--sprite-size, 1.5rem); height: var(--sprite-size, 1.5rem); flex: none; translate: 0 -12% }

@media (prefers-reduced-motion: no-preference) {
  .water, .resident { transition: transform 0.45s ease-out }
  .afloat { animation: bob 1.6s ease-in-out infinite alternate }
  .resident:nth-of-type(odd) .afloat { animation-delay: -1.1s }
  .rock > * { animation: drop 0.2s ease-in }
}

@keyframes bob { to { translate: 0 -2px } }
@keyframes drop { from { translate: 0 -24px } }
