.appliance {
  display: flex;
  grid-area: fridge;
  position: sticky;
  top: 14px;
  align-self: start;
}

.fridge {
  position: relative;
  flex: 1;
  min-width: 0;
  overflow: clip;
  padding: var(--door-margin) calc(var(--door-margin) * 2.6) var(--door-margin) var(--door-margin);
  border: 3px solid var(--ink);
  border-radius: calc(var(--door-margin) * 3.5) calc(var(--door-margin) * 3.5) 16px 16px;
  background: linear-gradient(100deg, #fff4, #fff0 30%, #0000 75%, #0002) var(--enamel);
  box-shadow: inset 0 4px 0 #fff5, inset 0 -8px 0 #0002, 0 10px 0 -2px var(--ink), 0 0 90px var(--glow);
  transition: background-color 1s;
}

/* The handle. */
.fridge::after {
  content: "";
  position: absolute;
  top: 28%;
  right: calc(var(--door-margin) * 0.7);
  width: calc(var(--door-margin) * 1.4);
  height: 28%;
  border: 2px solid var(--ink);
  border-radius: 10px;
  background: linear-gradient(90deg, #fff, #b4bfc7 60%, #e5eaee);
  box-shadow: 2px 4px 0 #0003;
}

@media (max-width: 860px) {
  .appliance { position: static }
}
