.faces { display: grid; grid-template-columns: repeat(5, 1fr); gap: 4px; }

.face {
  display: grid;
  justify-items: center;
  gap: 2px;
  padding: 6px 0;
  border-radius: var(--radius);
  font-size: 0.8rem;
  color: var(--muted-foreground);
}

.face svg { width: 48px; height: 43px; transition: scale 0.15s; }
.face:hover { color: var(--foreground); }
.face:hover svg { scale: 1.1; }

.edits { display: grid; grid-template-columns: repeat(3, 1fr); gap: 8px; }
