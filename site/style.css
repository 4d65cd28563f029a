@import "stet/look";

@palette { color: #2fe0d6; gray: cool }

:root {
  --font-size: 14px;
  --spacing: 3.5px;
  --font-heading: "Iowan Old Style", "Palatino Linotype", Palatino, Georgia, "Liberation Serif", serif;

  --night: #0a0f1c;
  --panel: #111829;
  --well: #070b15;
  --line: #243049;
  --ink: #e9eef8;
  --dim: #9aa8c2;
  --run: #2c4a78;
  --sweep: #ff8ad8;
  --cursor: #ffd98a;
  --unread: #ff924a;
}

/* The look's own parts take the same night colors. */
.dark {
  --background: var(--night);
  --card: var(--panel);
  --popover: #1a2338;
  --muted: #1a2338;
  --secondary: #1f2a44;
  --accent: #222e49;
  --border: var(--line);
  --foreground: var(--ink);
  --muted-foreground: var(--dim);
}

html, body { background: var(--night); color: var(--ink) }

main {
  display: grid;
  grid-template-columns: minmax(0, 1fr);
  gap: 12px;
  max-width: 1560px;
  margin: 0 auto;
  padding: 12px 20px 40px;
  background: none;
}

canvas { display: block; width: 100%; height: 100% }

.waiting { display: flex; justify-content: center; align-items: center; gap: 10px; height: 60vh; color: var(--dim) }

.bench {
  --gutter: 44px;
  --alley: 28px;
  --side: 264px;

  display: grid;
  grid-template:
    "scene    readout"
    "toolbar  count"
    "overview count"
    "timeline timeline"
    / minmax(0, 1fr) var(--side);
  gap: 6px var(--alley);
  padding: 12px 16px;
  border: 1px solid var(--line);
  border-radius: 12px;
  background: var(--panel);
}

/* Where a map is blank, this shows through. */
.hatched { background: repeating-linear-gradient(135deg, transparent 0 3px, #3d4a66 3px 4px) }

/* The mark of an ignored cell. It's no taller than a lane. */
.cross { width: 6px; height: 6px; background: var(--ink); clip-path: polygon(0 15%, 15% 0, 50% 35%, 85% 0, 100% 15%, 65% 50%, 100% 85%, 85% 100%, 50% 65%, 15% 100%, 0 85%, 35% 50%) }

.panel {
  display: grid;
  grid-template-columns: minmax(0, 1fr);
  align-content: start;
  gap: 12px;
  padding: 16px 20px;
  border: 1px solid var(--line);
  border-radius: 12px;
  background: var(--panel);
}

.panel > header { display: flex; flex-wrap: wrap; align-items: center; justify-content: space-between; gap: 8px; min-height: 32px }
.panel h2 { margin: 0; font-family: var(--font-heading); font-size: 21px; font-weight: 500; letter-spacing: 0 }
.panel > p { margin: 0; color: var(--dim) }

/* On a narrow screen, what stood beside the plots goes above and below them. */
@media (width < 820px) {
  main { padding: 10px 8px 32px }
  .panel { padding: 14px 12px }

  .bench {
    --gutter: 30px;

    grid-template: "scene" "readout" "toolbar" "count" "overview" "timeline" / minmax(0, 1fr);
    gap: 8px;
    padding: 12px 16px 12px 10px;
  }
}
