@import "stet/look";

@palette { color: #c2365a; gray: warm }

:root {
  --font-heading: "Iowan Old Style", "Palatino Linotype", Palatino, Georgia, "Liberation Serif", serif;
  --ink: #3b2a2e;
  --soft-ink: #75605c;
  --rose: #d6476b;
  --paper: #fffaf0;
  --unit: 56px;
  --line-height: clamp(130px, 100dvh - 634px, 260px);
  --gutter: max(1rem, 50vw - 620px);
  scroll-padding-top: 3.5rem;
}

.page { display: flex; flex-direction: column; min-height: 100dvh; background: #f8edda; color: var(--ink) }
.page main { display: flex; flex: 1; flex-direction: column }

.stage {
  position: relative;
  isolation: isolate;
  display: grid;
  flex: 1;
  grid-template: "task perch" auto "meadow meadow" auto / minmax(0, 5fr) minmax(0, 6fr);
  align-content: space-evenly;
  gap: 0.8rem 1.5rem;
  padding: 0.9rem var(--gutter);
  overflow: clip;
}

/* The perch has room for most answers, so that the sheet seldom moves when one changes. */
.perch { display: grid; grid-area: perch; grid-template: minmax(204px, auto) / minmax(0, 1fr) 205px; align-items: center }
.meadow { display: grid; grid-area: meadow; grid-template-columns: 160px minmax(0, 1fr); align-items: end; gap: 1rem }
.workbench { display: grid; gap: 0.7rem; padding: 0.7rem var(--gutter) 0.8rem; border-top: 3px solid #d9bd8e }

@media (height < 740px) {
  :root { --line-height: 116px }
  .stage { gap: 0.4rem 1.5rem; padding-block: 0.4rem }
  .workbench { gap: 0.45rem; padding-block: 0.45rem }
}

@media (width < 900px) {
  :root { --line-height: 140px }
  .stage { grid-template: "task" "perch" "meadow" / minmax(0, 1fr); gap: 0.5rem }
  .perch { grid-template: minmax(190px, auto) / minmax(0, 1fr) 160px; margin-bottom: 0.5rem }
  .meadow { grid-template-columns: 100px minmax(0, 1fr) }
}

@media (width < 640px) {
  :root { --gutter: 0.6rem; --line-height: 104px }
  .stage { padding-block: 0.6rem }
  .perch { grid-template: minmax(190px, auto) / minmax(0, 1fr) 96px }
  .workbench { gap: 0.25rem; padding-block: 0.3rem }
  .meadow { position: relative; display: block }
  .meadow .hedgehog { position: absolute; z-index: 1; top: -10px; left: 4px; width: 54px }
}

@media (prefers-reduced-motion: reduce) {
  *, ::before, ::after { animation: none !important; transition: none !important }
}
