@import "stet/look";
@palette { color: #e8a33d; gray: warm }

:root { --font-heading: "Iowan Old Style", "Palatino Linotype", Palatino, Georgia, serif; --radius: 0.6rem; }
html, body { height: 100%; overflow: hidden; background: #0b1614; }
canvas { position: fixed; inset: 0; width: 100%; height: 100%; max-width: none; touch-action: none; }

.panel {
  padding: 0.75rem 1rem;
  border: 1px solid #ffffff1c;
  border-radius: 0.9rem;
  color: #f3ead9;
  background: #0b1412d4;
  box-shadow: 0 0.4rem 1.6rem #0005;
}

.no-gpu { position: fixed; inset: 40% 0 auto; margin: auto; width: fit-content; }
.toasts { --toasts-inset: auto 1rem 7.5rem auto; }

/* Touches pass through the dock to the forest, except on its buttons. */
.dock {
  position: fixed;
  inset: auto 0.5rem 0.75rem;
  display: grid;
  justify-items: center;
  gap: 0.4rem;
  pointer-events: none;
}
.dock .panel { padding: 0.3rem; pointer-events: auto; }
.dock .row { gap: 0.15rem; flex-wrap: nowrap; }
.dock .row + .row { margin-left: 0.25rem; padding-left: 0.4rem; border-left: 1px solid #ffffff24; }
.dock button[aria-pressed="true"] { color: #24160a; background: #f0b356; }
.hint { margin: 0; text-align: center; color: #f3ead9; text-shadow: 0 0 0.5rem #000, 0 1px 2px #000; }

@media (max-width: 640px) {
  .dock button { flex-direction: column; gap: 0; height: 2.9rem; min-width: 0; padding: 0 0.5rem; font-size: 0.7rem; }
  .dock button.icon { width: 2.2rem; padding: 0; }
}
