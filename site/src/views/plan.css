.plan { display: grid; gap: 8px; padding: 12px; border-radius: 10px; background: color-mix(in srgb, var(--primary) 9%, var(--card)) }
header { display: flex; align-items: baseline; justify-content: space-between; gap: 8px }
h3 { font-size: 0.9375rem }
p { color: var(--muted-foreground); font-size: 0.8125rem }
ol { display: grid; gap: 4px; margin: 0; padding: 0; list-style: none }
li { margin: 0 }

.step { display: flex; justify-content: start; align-items: center; gap: 8px; width: 100%; padding: 7px 8px; border-radius: 7px; background: var(--card); font-size: 0.8125rem; opacity: 1 }
.step:enabled:hover { box-shadow: 0 0 0 1px var(--primary) }
.step[aria-pressed="true"]:enabled { box-shadow: 0 0 0 2px var(--primary) }
.step.done { color: var(--muted-foreground) }
.step.done .step-number { background: var(--good) }

.step-number {
  display: grid;
  flex: none;
  place-items: center;
  width: 20px;
  height: 20px;
  border-radius: 50%;
  background: var(--foreground);
  color: var(--card);
  font-size: 0.75rem;
  font-weight: 700;
}

.own-step { display: grid; gap: 4px; margin-top: 4px; padding-top: 6px; border-top: 1px dashed var(--well-edge) }
.own-step p { color: var(--foreground); font-weight: 600 }
