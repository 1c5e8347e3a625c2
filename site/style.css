@import "stet/look";
@palette { color: #ffc531; gray: cool }

html, body { margin: 0; height: 100%; overflow: hidden; background: #0b1220; }
canvas { position: fixed; inset: 0; width: 100%; height: 100%; touch-action: none; }
canvas.can-drag { cursor: grab; }
canvas.dragging { cursor: grabbing; }
.no-gpu { position: fixed; top: 45%; left: 50%; translate: -50%; }

.panel {
  position: fixed;
  padding: 0.6rem 0.9rem;
  border: 1px solid #ffffff1f;
  border-radius: 0.8rem;
  background: #0b1220d9;
  color: var(--foreground);
}

.controls {
  bottom: 0.6rem;
  left: 50%;
  translate: -50%;
  display: flex;
  align-items: center;
  gap: 0.2rem 1.2rem;
  padding-block: 0.3rem;
}
.controls .buttons { display: flex; }
.controls label { display: flex; align-items: center; gap: 0.5rem; font-size: 0.8rem; }
.controls input { width: 6rem; }
