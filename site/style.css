@import "stet/look";

@palette { color: #4263eb; gray: cool }

:root {
  --font-size: 14px;
  --card: light-dark(#ffffff, #151a26);
  --background: var(--card);
  --popover: var(--card);
  --desk: light-dark(#eef1f6, #0a0d14);
  --well: light-dark(#f1f4f9, #0d111a);
  --well-edge: light-dark(#bcc5d4, #3a4459);
  --wall: light-dark(#7d8aa3, #66738f);
  --bad: light-dark(#c8203f, #ff7b90);
  --good: light-dark(#0a7a48, #55d99a);
  --caution: light-dark(#9a5800, #f5b94f);
  /* The lightness and chroma of every workload's color. Each sets its own --hue. */
  --copy-tone: 0.8 0.105;
}

body { background: var(--desk) }
h1, h2, h3, p { margin: 0 }
h2 { font-size: 0.9375rem }

.panel { background: var(--card); border: 1px solid var(--border); border-radius: 12px }
