.couple { display: grid; grid-template-columns: 130px 150px; align-items: end; justify-content: center; padding-top: 0.5rem; overflow: clip; border-radius: 14px; background: linear-gradient(#ffe3ea, #fff3d9) }
.totals { margin: 0; font: italic 1.15rem var(--font-heading); text-align: center }

.entries { --unit: 30px; display: flex; flex-wrap: wrap; gap: 0.5rem; margin: 0; padding: 0; list-style: none }
li { display: grid; flex: 1 1 auto; grid-template-rows: 1fr auto; gap: 0.4rem; margin: 0; padding: 0.6rem 0.8rem 0.4rem; border: 2px solid #f2c3ce; border-radius: 12px; background: #fff }
li[data-prize="golden"] { border-color: #eec04a }
li span { color: #a52547; font: 700 0.8rem var(--font-heading); text-align: center }
