@import "stet/look";

@palette { color: #f08a24; gray: warm }

.stage { position: relative; width: 840px; aspect-ratio: 840 / 680; isolation: isolate; background: #15122a; }
.stage canvas { position: absolute; inset: 0; width: 100%; height: 100%; }
#glow { mix-blend-mode: screen; pointer-events: none; }
