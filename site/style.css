@import "stet/look";

@palette { color: #c2365a; gray: warm }

:root {
  --font-heading: "Iowan Old Style", "Palatino Linotype", Palatino, Georgia, "Liberation Serif", serif;
  --ink: #3b2a2e;
  --soft-ink: #75605c;
  --rose: #d6476b;
  --paper: #fffaf0;
  --unit: 56px;
  --line-height: 180px;
}

.workbench { display: grid; gap: 0.7rem; padding: 0.8rem var(--gutter, 1rem) 1rem; background: #f8edda }
