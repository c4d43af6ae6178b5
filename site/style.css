@import "stet/look";

@palette { color: #f79a2e }

:root {
  --background: light-dark(#fff8ee, #100d1a);
  --secondary: light-dark(#f1e8da, #272138);
  --card: light-dark(#fff, #1b1728);
  --popover: light-dark(#fff, #1b1728);
  --muted-foreground: light-dark(#5c5468, #aaa2ba);
  --font-heading: "Iowan Old Style", "Palatino Linotype", Palatino, Georgia, serif;
  --radius: 10px;
}

/* On a phone everything is in one column, with the picture near the top. */
main {
  display: grid;
  gap: 18px;
  max-width: 760px;
  margin-inline: auto;
  padding: 14px;
}

h1 { font-size: 1.7rem; font-weight: 500; line-height: 1.08; color: #fff1dc; }
h1 em { color: #f9a03c; }
main > header p { margin-top: 8px; color: var(--muted-foreground); }

.porch { display: grid; gap: 14px; min-width: 0; }
.picture { position: relative; }
.panel { display: grid; gap: 18px; align-content: start; min-width: 0; }
.panel section { display: grid; gap: 8px; }

.panel h2 {
  font: 600 0.75rem var(--font-sans);
  letter-spacing: 0.09em;
  text-transform: uppercase;
  color: var(--muted-foreground);
}

/* At the bottom, a toast would cover the buttons of an opened snapshot. */
.toasts { --toasts-inset: 1rem 1rem auto auto; }

/* With more room, the picture is as large as the window allows, and the controls are beside it. */
@media (min-width: 900px) {
  main {
    grid-template-columns: minmax(0, max(480px, (100dvh - 120px) * 840 / 680)) 340px;
    grid-template-rows: auto 1fr;
    justify-content: center;
    gap: 20px 36px;
    max-width: none;
    padding: 24px;
  }

  .porch { position: sticky; top: 24px; grid-area: 1 / 1 / 3; align-self: start; }
  h1 { font-size: 2.1rem; }
  h1 em { display: block; }
}

/* A finger on the picture can't scroll. So on a phone that's on its side, the whole picture stays in
   view, and everything else scrolls beside it. */
@media (pointer: coarse) and (orientation: landscape) and ((max-width: 899px) or (max-height: 500px)) {
  main {
    grid-template: none / min((100svh - 16px) * 840 / 680, 100vw - 316px) minmax(0, 480px);
    justify-content: center;
    gap: 14px;
    max-width: none;
    padding: 8px;
  }

  .porch { display: contents; }
  .picture { position: sticky; top: 8px; grid-area: 1 / 1 / 4; align-self: start; }
  h1 { font-size: 1.3rem; }
  h1 em { display: inline; }
}
