@import "stet/look";
@import "./layouts.css";

@palette { color: #c8321f; gray: warm }

:root {
  --font-heading: Rockwell, "Roboto Slab", Georgia, "DejaVu Serif", serif;
  --radius: 10px;
  --ink: #10303f;
  --soft-ink: #52636a;
  --paper: #fffaf0;
  --rope: #ffb52e;
  --good: #15803d;
  --bad: #b93a16;

  /* A size that follows the window's width adds this, so that it follows the setting too. */
  --growth: calc(1rem - 16px);

  /* The row of triangles that runs along a pirogue's side. */
  --bunting:
    conic-gradient(from -45deg at 50% 100%, #ffc21a 90deg, #0000 0) 0 0 / 20px 10px repeat-x,
    repeating-linear-gradient(90deg, #d92f27 0 20px, #15803d 0 40px) 10px 0 / 40px 10px repeat-x;
}

body { background: #f5dfab }
h1, h2, h3 { margin: 0; font-family: var(--font-heading) }
p { margin: 0 }

dialog { border: 0; border-radius: 4px 4px 14px 14px; background: var(--bunting), var(--paper); color: var(--ink) }
:root:has(:modal) { overflow: hidden }
