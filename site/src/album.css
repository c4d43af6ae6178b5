.album { display: grid; grid-template-columns: repeat(3, 1fr); gap: 8px; outline: none; }
.album p { grid-column: span 2; align-self: center; font-size: 0.8rem; color: var(--muted-foreground); }

.camera, .snapshot { aspect-ratio: 840 / 680; height: auto; min-width: 0; border-radius: 8px; }
.camera { flex-direction: column; gap: 4px; font-size: 0.8rem; }
.snapshot { padding: 0; overflow: hidden; }

img { display: block; width: 100%; aspect-ratio: 840 / 680; border-radius: 8px; }

.enlargement { width: min(860px, 94vw, (100dvh - 150px) * 840 / 680); max-width: none; }
.enlargement strong { font: 500 1.25rem var(--font-heading); }
