/* It's on the picture, so that it's close at hand during a wobble, and across from the moon. */
.camera {
  position: absolute;
  top: 10px;
  left: 10px;
  border: 1px solid #ffffff30;
  border-radius: 99px;
  background: #100d1ad9;
  color: #fff1dc;
}

.camera:hover { background: #322a4a; }

section { outline: none; }
section p { font-size: 0.9rem; color: var(--muted-foreground); }

.album { display: grid; grid-template-columns: repeat(3, 1fr); gap: 8px; }
.snapshot { height: auto; min-width: 0; padding: 0; border-radius: 8px; }

img { display: block; width: 100%; aspect-ratio: 840 / 680; border-radius: 8px; }

.enlargement { width: min(860px, 94vw, (100dvh - 150px) * 840 / 680); max-width: none; }
.enlargement strong { font: 500 1.25rem var(--font-heading); }
