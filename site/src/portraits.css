.portraits { display: grid; grid-template-columns: repeat(3, 1fr); gap: 8px; }

.portrait, .download { aspect-ratio: 840 / 680; height: auto; min-width: 0; border-radius: 8px; }

.portrait {
  position: relative;
  padding: 0;
  overflow: hidden;
  border: 1px dashed #ffffff38;
  color: var(--muted-foreground);
}

.portrait.taken { border-color: transparent; color: #fff1dc; }
.portrait:hover { border-color: #fff1dc; }
.portrait[aria-current="date"] { border: 1px solid #f9a03c; box-shadow: 0 0 0 1px #f9a03c; }

canvas { position: absolute; inset: 0; width: 100%; height: 100%; opacity: 0; }
.taken canvas { opacity: 1; transition: opacity 0.5s; }

.portrait span { position: absolute; inset: 0; display: grid; place-items: center; font-size: 0.8rem; }

.taken span {
  inset: 3px auto auto 3px;
  padding: 0 5px;
  border-radius: 5px;
  background: #100d1acc;
  font-size: 0.7rem;
}

.download { flex-direction: column; gap: 4px; font-size: 0.8rem; }
