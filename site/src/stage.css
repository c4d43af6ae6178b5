.stage {
  position: relative;
  aspect-ratio: 840 / 680;
  overflow: hidden;
  isolation: isolate;
  border-radius: 18px;
  background: #15122a;
  cursor: pointer;
  touch-action: none;
  user-select: none;
  -webkit-user-select: none;
}

.stage.carving { cursor: url(/knife.svg) 2 30, crosshair; }

.stage > * { position: absolute; pointer-events: none; }

canvas, svg { inset: 0; width: 100%; height: 100%; }

#glow { mix-blend-mode: screen; }

@media (prefers-reduced-motion: no-preference) {
  #glow { animation: flicker 2.9s linear infinite; }
}

@keyframes flicker {
  9%, 47%, 78% { opacity: 0.72; }
  17%, 38%, 61%, 88% { opacity: 1; }
  28%, 54%, 69% { opacity: 0.85; }
}

.knife-reach, .mirror {
  fill: none;
  stroke: #ffe9c466;
  stroke-width: 2;
  stroke-dasharray: 6 4;
  vector-effect: non-scaling-stroke;
}

.mirror { stroke-dasharray: 6; }

.closing line {
  stroke: white;
  stroke-width: 3;
  stroke-dasharray: 3 2;
  vector-effect: non-scaling-stroke;
  filter: drop-shadow(0 0 1px #100d1a);
}

.cursor {
  width: 14px;
  height: 14px;
  translate: -50% -50%;
  border: 2px solid white;
  border-radius: 50%;
  box-shadow: 0 0 0 2px #100d1a;
}

#cursor-keys {
  bottom: 10px;
  left: 50%;
  translate: -50%;
  width: max-content;
  max-width: 94%;
  padding: 4px 12px;
  border-radius: 99px;
  background: #100d1ad9;
  opacity: 0;
}

.stage:focus-visible #cursor-keys { opacity: 1; }
