.faces { display: grid; grid-template-columns: repeat(5, 1fr); gap: 4px; }

.face {
  display: grid;
  justify-items: center;
  gap: 2px;
  padding: 6px 0;
  border-radius: var(--radius);
  font-size: 0.8rem;
  color: var(--muted-foreground);
}

.face svg { width: 48px; height: 43px; transition: scale 0.15s; }
.face:hover { color: var(--foreground); }
.face:hover svg { scale: 1.1; }

.tools { display: grid; grid-auto-flow: column; grid-auto-columns: 1fr; gap: 8px; }
.tool { height: 44px; font-size: 1rem; }

/* Both tools get two rows, so that nothing jumps when the tool changes. */
.edits { display: grid; grid-template: 1fr 1fr / repeat(3, 1fr); gap: 8px; }
.blades, .flick { grid-column: 1 / -1; }
.blades { display: grid; grid-template-columns: repeat(3, 1fr); }
.kerf { flex: none; height: 18px; border-radius: 6px; background: currentColor; }

[aria-pressed="true"] { background: #fff1dc; color: #2a1406; }

/* Every hint gets two lines, so that nothing jumps when the tool changes. */
.hint { min-height: 2lh; font-size: 0.9rem; color: var(--muted-foreground); }
