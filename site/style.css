@import "stet/look";

@palette { color: #b8354b; gray: warm }

:root {
  --font-heading: "Iowan Old Style", "Palatino Linotype", Palatino, Georgia, serif;
  --font-size: 15px;
  --radius: 10px;
  --paper: light-dark(#fbf5eb, #1d1917);
  --secondary: light-dark(#f2e6d2, #322c29);
  --input: light-dark(#7d746a, #9a918a);
  --floor: light-dark(#fffdf8, #2a2523);
  --alarm: light-dark(#b02a42, #ff9aa6);
  --cheer: light-dark(#226b43, #8fdcab);
  --cheer-tint: light-dark(#e2f1dc, #2a4032);
  --gold: light-dark(#ffdf7e, #634e14);
  --gold-tint: light-dark(#fff6d9, #3b3220);
}

body { background: var(--paper) }

/* Each fact has one color, and each mood one rug, wherever they turn up. */
.fact-neighborhood {
  --fact-ink: light-dark(#235596, #a9ccff);
  --fact-tint: light-dark(#dfebfb, #263b57);
}
.fact-pet { --fact-ink: light-dark(#87480a, #ffc98c); --fact-tint: light-dark(#fde7c8, #523818) }
.fact-hobby { --fact-ink: light-dark(#70389a, #dfbaff); --fact-tint: light-dark(#efe2f9, #432f56) }
.fact-age { --fact-ink: light-dark(#0d615d, #8fe3da); --fact-tint: light-dark(#d3efeb, #1c4644) }

.is-content { --rug: light-dark(#eaf2dc, #4c5a45); --rug-edge: light-dark(#9ab577, #829a6c) }
.is-uneasy { --rug: light-dark(#fff1c2, #695a31); --rug-edge: light-dark(#d3a42c, #c3a146) }
.is-hiding { --rug: light-dark(#ffe0dc, #74464a); --rug-edge: light-dark(#e2807f, #d48186) }

main { padding: 1rem 1.5rem }

/* This is more than any chapter adds to Reveal's height. */
main.is-arriving { padding-bottom: 200rem }

/* stage.stet works out the floor's size from these measurements. */
.classroom {
  display: grid;
  grid-template: "masthead scene" auto "controls scene" 1fr / 400px minmax(0, 1fr);
  gap: 0.75rem 1.5rem;
}

.masthead { grid-area: masthead; display: flex; align-items: center; gap: 0.75rem }
.masthead svg { flex: none; width: 46px }
.masthead hgroup { display: block }
.masthead h1 { font-size: 1.9rem; line-height: 1.1 }
.masthead p { margin: 0; color: var(--muted-foreground) }

.controls { grid-area: controls; min-width: 0 }
.controls [role="tablist"] { justify-content: space-between; gap: 0; counter-reset: chapter }

/* The number goes over the title, so that all five chapters fit on the narrowest phone. */
.controls [role="tab"] {
  flex-direction: column;
  gap: 0.1rem;
  height: auto;
  padding: 0.25rem 0.2rem 0.4rem;
  font-weight: 600;
}

.controls [role="tab"]::before {
  counter-increment: chapter;
  content: counter(chapter) / "";
  width: 1.6em;
  border-radius: 50%;
  background: var(--border);
  font-size: 0.8em;
  line-height: 1.6;
}

.controls [role="tab"][aria-selected="true"]::before {
  background: var(--primary);
  color: var(--primary-foreground);
}

.panel { display: flex; flex-direction: column; gap: 0.75rem; margin: 0; padding-top: 0.9rem }
.panel > :where(:not(dialog)) { margin: 0 }
.fact-cards { display: grid; gap: 0.4rem }

.scene {
  grid-area: scene;
  position: sticky;
  top: 1rem;
  display: flex;
  flex-direction: column;
  height: calc(100dvh - 2rem);
  min-height: 290px;
  padding: 0.5rem;
  border: 1px solid var(--border);
  border-radius: 22px;
  background: var(--floor);
  box-shadow: 0 10px 30px -18px #4a2a1066;
}

.verdict { padding: 0.6rem 1rem; border-radius: 15px; text-align: center }
.verdict h2 { margin: 0; font-family: var(--font-heading); font-size: 2rem; line-height: 1.2 }
.verdict p { margin: 0.15rem 0 0; font-size: 1rem }
.verdict.is-alarmed h2 { color: var(--alarm) }
.verdict.is-success { background: var(--cheer-tint) }
.verdict.is-success h2 { color: var(--cheer) }

/* A tooltip may cover a control, and mustn't take the press that's meant for it. */
.floating-panel:has([role="tooltip"]) { pointer-events: none }

/* lesson.stet gives a toast a button with no words, just so that it can take the toast back. */
.toast button:empty { display: none }

/* On a phone, the crowd stays in the top half while the controls scroll under it. */
@media (width < 900px) {
  html { scroll-padding-top: 52svh }
  main { padding: 0.75rem }

  /* This leaves room to scroll anything clear of a followed person's card. */
  html:has(.followed) { scroll-padding-bottom: 10rem; padding-bottom: 10rem }

  .classroom { display: flex; flex-direction: column }
  .masthead h1 { font-size: 1.6rem }
  .masthead svg { width: 38px }
  .scene {
    top: 0;
    z-index: 2;
    height: 50svh;
    padding: 0.25rem;
    box-shadow: 0 0 0 0.6rem var(--paper);
  }
  .verdict { padding: 0.35rem 0.5rem; border-radius: 18px }
  .verdict h2 { font-size: 1.2rem }
  .verdict p { font-size: 0.85rem; line-height: 1.25 }
  .controls [role="tab"] { padding-inline: 0.1rem; font-size: 0.85rem }
}

@media (width < 900px) and (height < 560px) {
  html { scroll-padding-top: 0 }
  .scene { position: relative }
}
