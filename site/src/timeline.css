.timeline { display: flex; flex-wrap: wrap; align-items: center; gap: 6px 16px; }

.play { width: 52px; height: 52px; padding: 0; border-radius: 50%; }
.play :global(svg) { width: 22px; height: 22px; fill: currentColor; }

.date { display: grid; width: 10.5rem; }
.date strong { font: 500 1.45rem/1.15 var(--font-heading); color: #fff1dc; white-space: nowrap; }
.date span { font-size: 0.85rem; color: var(--muted-foreground); }

.track { flex: 1 1 300px; padding-inline: 8px; }

input {
  --track: linear-gradient(90deg, #ff9a2e, #c9772c 40%, #7d5230 72%, #66705a);
  appearance: none;
  display: block;
  width: 100%;
  height: 34px;
  margin: 0;
  background: var(--track) center / calc(100% - 10px) 8px no-repeat;
  cursor: grab;
}

input::-webkit-slider-thumb {
  appearance: none;
  width: 26px;
  height: 26px;
  border: 4px solid var(--background);
  border-radius: 50%;
  background: #fff1dc;
  box-shadow: none;
}

input::-moz-range-thumb {
  width: 18px;
  height: 18px;
  border: 4px solid var(--background);
  border-radius: 50%;
  background: #fff1dc;
}

/* The middle of the thumb stops half its width short of each end. */
.nicks, .marks { position: relative; margin-inline: 13px; }
.marks { height: 1.1rem; }

/* They're above the thumb, so that it doesn't hide today's. */
.nicks span {
  position: absolute;
  bottom: 28px;
  width: 3px;
  height: 8px;
  translate: -50%;
  border-radius: 2px;
  background: #ffdc5e;
  pointer-events: none;
}

.marks span {
  position: absolute;
  translate: -50%;
  font-size: 0.75rem;
  white-space: nowrap;
  color: var(--muted-foreground);
}
