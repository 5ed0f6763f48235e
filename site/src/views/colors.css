.swatch { display: inline-block; flex: none; width: 0.8em; height: 0.8em; border-radius: 3px; background: oklch(var(--copy-tone) var(--hue)) }
