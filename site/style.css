@import "stet/look";

@palette { color: #e8b45c }

:root {
  --font-heading: "Iowan Old Style", "Palatino Linotype", Palatino, Georgia, "Liberation Serif", serif;
  --radius: 10px;
  --night: #14101b;
  --panel: #1f1929;
  --raised: #2b2338;
  --line: #3d3350;
  --ink: #f1e8da;
  --faint: #b3a8c0;
  --candle: #f0c274;
}

body { background: var(--night); color: var(--ink) }

.page { max-width: 1560px; margin: 0 auto; padding: 0 20px 20px }

.page > header { display: flex; align-items: center; gap: 4px; min-height: 56px }
h1 { margin: 0 auto 0 0; font-size: 1.6rem; font-weight: 400; letter-spacing: 0 }
h1 em { color: var(--candle) }

.stage { position: relative }
.stage canvas { display: block; width: 100%; aspect-ratio: 1080 / 560; border-radius: 14px }
