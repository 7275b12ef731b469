@import "stet/look";

@palette { color: #d9a94f; gray: warm }

:root {
  --font-sans: "Iowan Old Style", "Palatino Linotype", Palatino, Charter, Georgia, serif;
  --font-heading: var(--font-sans);
  --font-size: 15px;
  --radius: 6px;
  --brass: #e6bd68;
  --cream: #f3e7cf;
  --faded: #b9bba6;
  --ember: #ff7a4d;
}

/* A lamp shines on the green baize of the bench. */
body {
  min-height: 100dvh;
  color: var(--cream);
  background: radial-gradient(ellipse 85% 95% at 30% 38%, #2c473c, #172822 60%, #0e1815) #0e1815;
}

main {
  --background: #14231e;
  --popover: #182923;
  --secondary: #31493f;
  --accent: #3c574b;
  --foreground: var(--cream);
  --muted-foreground: #d0d2bf;
}

dialog:not(.confirm) { width: 37rem; max-width: calc(100vw - 1.5rem) }

.paper {
  --ring: #2f5d80;
  --muted-foreground: #2f5d80;
  color: #3d2a16;
  color-scheme: light;
  border-radius: 3px;
  background: linear-gradient(160deg, #f8f0dc, #eee1c3);
  box-shadow: inset 0 0 40px #a8834422, 0 8px 22px #0008;
}
