@import "stet/look";

@palette { color: #f2b457; gray: warm }

:root {
  --font-heading: "Iowan Old Style", "Palatino Linotype", Palatino, Georgia, serif;
  --cream: #fbf0d9;
}

body { margin: 0; background: #1b2b2c }

main { position: relative; height: 100dvh; color: var(--cream) }

canvas { display: block; width: 100%; height: 100%; touch-action: none; user-select: none }

header { position: absolute; top: 2rem; left: 2rem; width: 17rem }

h1 { margin: 0; font-size: 2.2rem; font-style: italic; font-weight: 500; line-height: 1.1 }
