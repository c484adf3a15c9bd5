@import "stet/look";

@palette { color: #d9534a; gray: warm }

:root {
  --ink: #2d2a3e;
  --paper: #fffdf7;
  --sticky: #ffe873;
  --door-margin: 12px;
  --font-comic: "Chalkboard SE", "Comic Neue", "Comic Sans MS", var(--font-sans);
}

.kitchen {
  --wall: #fbeed3;
  --on-wall: var(--ink);
  --enamel: #bfe3d6;
  --glow: #fff0;
  /* The whole door fits the height of the window, unless that would make it too small to read. */
  --fridge-width: clamp(560px, (100dvh - 70px) * 680 / 780 + 136px, 1000px);

  display: grid;
  grid-template-columns: minmax(360px, min(var(--fridge-width), 42vw)) minmax(330px, clamp(640px, 88dvh, 900px));
  grid-template-rows: auto auto 1fr;
  grid-template-areas: "fridge title" "fridge desk" "fridge drawer";
  justify-content: center;
  gap: 10px 28px;
  min-height: 100dvh;
  padding: 14px 20px 22px;
  color: var(--foreground);
  background: repeating-linear-gradient(90deg, #0000 0 38px, #8881 38px 76px) var(--wall);
  transition: background-color 1s;
}

/* Every picture is drawn with the same pen. */
.ink, .lettering {
  stroke: var(--ink);
  stroke-width: 2;
  stroke-linecap: round;
  stroke-linejoin: round;
}

.lettering { fill: none }
.shadow { fill: #1c1a3030; stroke: none }
.stock { stroke: #2d2a3e70; stroke-width: 1 }
.door { display: block; width: 100%; overflow: visible; user-select: none }

.kitchen.night {
  --wall: #1e2140;
  --on-wall: #e6e8ff;
  --enamel: #6c97a6;
  --glow: #8fc4ff38;

  grid-template-columns: minmax(0, var(--fridge-width)) minmax(330px, min(440px, 33vw));
}

.kitchen > header { grid-area: title; color: var(--on-wall) }
.desk { display: grid; grid-area: desk; align-content: start; gap: 12px; min-width: 0 }

/* A sheet of notepaper beside the fridge. */
.pad {
  display: grid;
  gap: 10px;
  padding: 12px 16px;
  border: 2px solid var(--ink);
  border-radius: 6px;
  background: var(--paper);
  box-shadow: 3px 5px 0 #0003;
}

.pad > header, .pad > footer { display: flex; flex-wrap: wrap; align-items: center; justify-content: space-between; gap: 8px }
.pad h2 { font: 700 1.15rem var(--font-comic); outline: none }
.pad :is(h2, p, ul) { margin: 0 }

mark { padding: 1px 6px; border-radius: 2px; color: var(--ink); background: var(--sticky); font-family: var(--font-comic); white-space: nowrap }

@media (max-width: 860px) {
  .kitchen, .kitchen.night {
    grid-template: "title" "fridge" "desk" "drawer" 1fr / minmax(0, 680px);
    gap: 16px;
    padding: 10px 6px 20px;
  }
}

@media (max-width: 600px) {
  :root { --door-margin: 5px }
}

@keyframes pop { from { opacity: 0; scale: 1.08 } }

@media (prefers-reduced-motion: reduce) {
  * { animation: none !important; transition: none !important }
}
