.examples { --unit: 38px; display: flex; flex-wrap: wrap; justify-content: space-around; gap: 0.8rem }
figure { margin: 0 }
figure > div { display: grid; place-items: center; height: 118px }
figcaption { display: grid; color: #a52547; font: 700 0.78rem / 1.3 var(--font-heading); text-align: center }
ul { margin: 0; padding-left: 1.2rem }
details > :not(summary) { margin-top: 0.6rem }
.words { color: var(--soft-ink); font-size: 0.8rem; word-spacing: 0.5em }
