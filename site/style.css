@import "stet/look";
@import "./stillness.css";

@palette { color: #e6b450; gray: warm }

/* The page is a gaslit room, so it's dark whatever the device prefers. */
:root {
  --font-sans: "Iowan Old Style", "Palatino Linotype", Palatino, Georgia, "Liberation Serif", serif;
  --font-heading: var(--font-sans);
  --font-size: 17px;
  --radius: 8px;

  --night: #1c1114;
  --wall: #35171e;
  --carpet: #143538;
  --runner: #1b4448;
  --shade: #0005;
  --brass: #e6b450;
  --dull-brass: #85652f;
  --paper: #f4e9d0;
  --faded-paper: #d8c7a6;
  --card-paper: #d9c9a6;
  --chosen-paper: #fff9e8;
  --ink: #2a1c1a;
  --spark: #9ff0ff;
  --chain: #8d3d55;
  --closed-ring: #b8892b;
  --good: #8fdc9a;
  --bad: #ff7d70;
  --warning-red: #b93226;
}

body {
  min-height: 100dvh;
  color: var(--paper);
  background:
    repeating-linear-gradient(90deg, #0000 0 34px, #ffffff05 34px 40px, #0000 40px 46px, #ffffff05 46px 48px),
    radial-gradient(ellipse at 40% 0, var(--wall), var(--night) 90%);
}

@media (prefers-reduced-motion: reduce) {
  *, ::before, ::after { animation: none !important; transition: none !important }
}

/* stillness.css adds to this layout, to keep the stage still. */
.page { display: flex; flex-direction: column; gap: 14px; max-width: 1360px; margin: auto; padding: 12px; color: inherit; background: none }

@media (min-width: 860px) {
  .page { height: 100dvh; min-height: 620px; padding: 14px 28px 18px }
}

/* A note from the lecturer, beside the stage. */
.placard {
  padding: 12px 14px;
  border: 1px solid var(--dull-brass);
  border-radius: var(--radius);
  background: var(--shade);
  outline: none;
}

.placard h3 { margin: 0; font-size: 1.15rem; color: var(--brass) }
.placard p { margin: 4px 0 10px; line-height: 1.35 }
.placard .row { --gap: 8px }

@media (max-width: 859px) {
  .placard { font-size: 0.9rem }
}

.sketches { display: flex; flex-wrap: wrap; gap: 8px; margin-bottom: 10px }
.sketches figure { width: 108px; margin: 0; padding: 6px; border-radius: 5px; background: var(--paper) }
.sketches figcaption { margin: 0; font-size: 0.8rem; text-align: center; color: var(--ink) }

dialog { border: 3px double var(--dull-brass); color: var(--paper); background: #26151a }
dialog > header { display: flex; align-items: center; justify-content: space-between }
dialog h2 { margin: 0; font-size: 1.6rem; font-variant: small-caps; color: var(--brass) }

/* The question that Clear asks. */
dialog.confirm p { margin: 8px 0 0; line-height: 1.35; color: var(--faded-paper) }
.confirm-buttons { gap: 12px }
.confirm-buttons button { border-color: var(--dull-brass); color: var(--paper); background: var(--shade) }
.confirm-buttons .danger { background: var(--warning-red) }
.confirm-buttons button:hover { border-color: var(--paper) }
