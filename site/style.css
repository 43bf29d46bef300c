@import "stet/look";

@palette { color: #58c4e8 }

:root {
  color-scheme: dark;
  --background: #060d1c;
  --card: #0e1c33;
  --popover: #0e1c33;
  --border: #22385a;
  --west: #ff9d42;
  --east: #b592ff;
  --font-heading: "Iowan Old Style", Palatino, Georgia, serif;
}

/* The width is limited by the height too, so that the bridge and its controls share one screen. */
main {
  display: grid;
  grid-template-columns: minmax(0, 1fr);
  gap: 12px;
  width: min(100%, max(980px, 200dvh - 470px));
  margin: 0 auto;
  padding: 12px 12px 48px;
}

h1 { margin: 0; font-size: 1.6rem; color: #e6f6ff }

canvas { display: block; width: 100%; border-radius: 14px }
