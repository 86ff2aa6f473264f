@import "stet/look";

@palette { color: #e8a13c; gray: warm }

:root {
  --font-heading: "Iowan Old Style", "Palatino Linotype", Palatino, Georgia, serif;
  --night: #171017;
  --panel: #241920;
  --edge: #45302f;
  --gold: #f0bd6c;
}

body {
  background: var(--night);
}

main {
  padding: 0.75rem 1.25rem;
}

h1 {
  color: var(--gold);
  font-size: 1.75rem;
  font-style: italic;
  font-weight: 500;
  letter-spacing: 0;
}
