button { gap: 0.3rem }
.lens { height: 60dvh; border: 2px solid #e6d5b8; border-radius: 8px }
.lens svg { stroke-linecap: round; stroke-linejoin: round }
p { margin: 0; color: var(--soft-ink); font-size: 0.9rem; text-align: center }
