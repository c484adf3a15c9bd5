.comic { display: grid; grid-template-columns: repeat(auto-fill, minmax(240px, 1fr)); gap: 4px 12px }

/* The panels in a row share their rows, so that their frames line up. */
figure { display: grid; grid-row: span 2; grid-template-rows: subgrid; margin: 0; animation: pop 0.35s ease-out }
figcaption { margin: 0 0 6px; color: var(--muted-foreground); font-size: 0.78rem; line-height: 1.4 }
.meant { color: #b3261e }

.blank { grid-row: span 2; aspect-ratio: 300 / 232; margin-bottom: 28px; border: 3px dashed #0002; border-radius: 4px }

.frame {
  display: grid;
  grid-template-rows: 1fr auto;
  overflow: hidden;
  border: 3px solid var(--ink);
  border-radius: 4px;
  color: var(--ink);
  font-family: var(--font-comic);
}

.frame p { margin: 0 }
.caption { min-height: calc(2lh + 10px); padding: 4px 8px; border-bottom: 2px solid; background: #fff6d6; font-size: 0.9rem; line-height: 1.25 }

.picture { position: relative; display: grid; container-type: inline-size }

.bubble {
  position: absolute;
  top: 4%;
  left: 4%;
  min-width: 30%;
  max-width: 92%;
  padding: 1.6cqw 3.6cqw;
  border: 2px solid;
  border-radius: 18px;
  background: #fff;
  font-size: 4.5cqw;
  font-weight: 700;
  line-height: 1.15;
  text-align: center;
}

.bubble::after {
  content: "";
  position: absolute;
  top: 100%;
  left: 20cqw;
  width: 12px;
  height: 12px;
  border: solid;
  border-width: 0 2px 2px 0;
  background: linear-gradient(135deg, #0000 40%, #fff 40%);
  transform: translateY(-5px) rotate(45deg);
}

.reply { right: 4%; left: auto }
.reply::after { right: 20cqw; left: auto }

.earned {
  position: absolute;
  bottom: 3px;
  left: 50%;
  padding: 0 10px;
  border: 2px solid var(--ink);
  border-radius: 12px;
  color: #fff;
  background: #23793c;
  font-size: 0.8rem;
  font-weight: 700;
  white-space: nowrap;
  transform: translateX(-50%) rotate(-2deg);
}

.quiet-day { padding: 40px 20px; font: 1.1rem var(--font-comic); text-align: center }
