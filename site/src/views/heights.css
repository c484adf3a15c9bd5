.heights { position: relative; flex: 0 0 86px; margin-block: calc(var(--door-margin) + 3px) }

/* A band is nothing but its color, which a high-contrast theme would replace. */
.band { position: absolute; right: 15px; width: 7px; border-radius: 4px; forced-color-adjust: none }
.band.inner { right: 5px }

button {
  position: absolute;
  display: grid;
  grid-template-columns: 100%;
  gap: 0;
  width: 58px;
  padding: 2px;
  border-radius: 12px;
  color: var(--on-wall);
  font: 700 0.9rem var(--font-comic);
  text-align: center;
  translate: 0 -50%;
}

button:enabled:hover, button[aria-pressed="true"] { background: #8885 }

/* The look leaves a pressed button its own colors, but the wall behind it is the theme's. */
@media (forced-colors: active) {
  button[aria-pressed="true"] { color: CanvasText }
}

button:disabled { opacity: 1 }
button:disabled > :global(svg) { opacity: 0.7; filter: grayscale(0.8) }

.away {
  position: absolute;
  top: 0;
  left: 50%;
  padding: 0 0.2em;
  border-radius: 4px;
  color: var(--ink);
  background: var(--sticky);
  line-height: 1.25;
  transform: translate(-50%, -20%) rotate(-8deg);
}

/* With Pip on his stool, three bands overlap, and the faces shrink to fit a short door. */
.crowded { flex-basis: 96px; container-type: size }
.crowded button { width: min(58px, 12cqh); padding-block: 2px; font-size: clamp(0.6rem, 3cqh, 0.9rem) }
.band.raised { right: 25px }

.sight-line { stroke-width: 2; stroke-dasharray: 3 7; stroke-linecap: round }
.blinker { fill: #1e2140; opacity: 0.5; pointer-events: none }

@media (max-width: 600px) {
  .heights { flex-basis: 36px }
  .band { right: 5px; width: 3px }
  .band.inner { right: 1px }
  button { width: 28px; padding: 10px 0; font-size: 0.6rem }
  .crowded { flex-basis: 40px }
  .crowded button { width: 28px; padding-block: 4px; font-size: 0.6rem }
  .band.raised { right: 9px }
}
