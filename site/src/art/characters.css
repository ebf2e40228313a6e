svg { display: block; width: 100%; overflow: visible; stroke: var(--ink); stroke-width: 3; stroke-linecap: round; stroke-linejoin: round }

.branch { fill: none; stroke: #6b4a3a; stroke-width: 11 }
.body { transform-origin: 116px 160px; transition: rotate 0.3s }
.wing { transform-origin: 138px 98px; transition: rotate 0.3s }
.head { transition: translate 0.4s }
.cheeks { opacity: 0.45; transition: opacity 0.4s }
.eyes { transform-box: fill-box; transform-origin: center; animation: blink 5s infinite }

[data-mood="puzzled"] .body { rotate: 9deg }
[data-mood="hurt"] .body { rotate: -7deg }
[data-mood="amused"] .body { animation: hop 0.35s 1 }
[data-mood="smitten"] .body { animation: hop 0.4s 3 }
[data-mood="smitten"] .wing { animation: flutter 0.2s 6 }
[data-mood="smitten"] .cheeks { opacity: 1 }
[data-mood="alarmed"] .wing { rotate: -55deg }
[data-mood="hurt"] .head, [data-mood="alarmed"] .head { translate: -24px 0 }

@keyframes blink {
  0%, 95%, 100% { scale: 1 }
  97% { scale: 1 0.1 }
}

@keyframes hop {
  50% { translate: 0 -9px }
}

@keyframes flutter {
  50% { rotate: -40deg }
}
