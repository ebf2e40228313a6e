@import "stet/look";

@palette { color: #c2365a; gray: warm }

:root {
  --ink: #3b2a2e;
  --unit: 56px;
}
