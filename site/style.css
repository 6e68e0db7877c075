@import "stet/look";

@palette { color: #c8321f; gray: warm }

:root {
  --font-heading: Rockwell, "Roboto Slab", Georgia, "DejaVu Serif", serif;
  --radius: 10px;
}

body { background: #f5dfab }

.game {
  display: grid;
  justify-content: center;
  grid-template-columns: calc(100dvh * 0.7);
  padding-top: 3dvh;
  height: 100dvh;
  overflow: clip;
}
