.scenery { position: absolute; z-index: -1; inset: 0; width: 100%; height: 100% }

[data-hour="morning"] { --sky: #a9dcf0; --glow: #fdf6d8; --cloud: #fff; --far: #b5d99a; --near: #8cc474 }
[data-hour="storm"] { --sky: #8b9db3; --glow: #c5d0d6; --cloud: #6f8199; --far: #86ab8b; --near: #64976b }
[data-hour="sunset"] { --sky: #e99aa8; --glow: #ffd28c; --cloud: #ffd9cf; --far: #b8a672; --near: #8a9a58 }
[data-hour="night"] { --sky: #2b2d5c; --glow: #6b5694; --cloud: #43447a; --far: #35526a; --near: #2c5a54 }

.sky, .glow, .cloud, .far, .near { transition: fill 1.2s }
.sky { fill: var(--sky) }
.glow { fill: var(--glow); filter: blur(70px) }
.cloud { fill: var(--cloud); opacity: 0.85 }
.far { fill: var(--far) }
.near { fill: var(--near) }
.rain { stroke: #e6f0f7; stroke-width: 2; stroke-linecap: round; opacity: 0.6 }
.daisy { fill: #f7c531; stroke: #fff; stroke-width: 4; stroke-dasharray: 2.4 1.3; opacity: 0.8 }

.celebration { position: absolute; z-index: 2; inset: 0; pointer-events: none }
.celebration svg { position: absolute; bottom: 0; fill: #f0648a; opacity: 0; animation: float 2.2s ease-out }
.celebration svg:nth-child(3n) { fill: #f7c531 }

@keyframes float {
  15% { opacity: 0.9 }
  to { bottom: 90%; rotate: 25deg }
}
