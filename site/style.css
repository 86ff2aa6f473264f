@import "stet/look";

@palette { color: #e8a13c; gray: warm }

:root {
  --font-heading: "Iowan Old Style", "Palatino Linotype", Palatino, Georgia, serif;
  --night: #171017;
  --panel: #241920;
  --edge: #45302f;
  --gold: #f0bd6c;
}

html, body, main {
  background: var(--night);
}

/* The page is only as wide as lets the screen and the basket both fit in the window's height. */
main {
  display: grid;
  grid-template:
    "marquee marquee"
    "house backstage"
    "basket backstage" 1fr
    "basket puppet"
    "playbill playbill" / minmax(0, 1fr) 20.5rem;
  gap: 0.6rem 1rem;
  max-width: max(64rem, (100dvh - 18.5rem) * 16 / 9 + 25rem);
  margin: auto;
  padding: 0.6rem 1.25rem;
}

@media (width < 56rem) {
  main {
    grid-template: "marquee" "house" "puppet" "basket" "backstage" "playbill" / minmax(0, 1fr);
    padding: 0.6rem;
  }
}

main.lights-down {
  grid-template: "marquee" "house" / minmax(0, 1fr);
  max-width: max(34rem, (100dvh - 8.5rem) * 16 / 9 + 3.5rem);
}

.lights-down :is(.marquee, .prompter) { opacity: 0.55; transition: opacity 0.3s; }
.lights-down :is(.marquee, .prompter):is(:hover, :has(:focus-visible)) { opacity: 1; }
.lights-down :is(#hint, .clock:not(.recording)) { display: none; }

.marquee { grid-area: marquee; }
.house { grid-area: house; }

.marquee, .panel > header {
  display: flex;
  flex-wrap: wrap;
  align-items: center;
  justify-content: space-between;
  gap: 0.25rem 0.75rem;
  margin: 0;
}

/* The row under the screen, whether it has the stage's buttons or a show's. */
.prompter {
  display: flex;
  flex-wrap: wrap;
  align-items: center;
  gap: 0.5rem;
  min-height: 2.6rem;
  margin-top: 0.6rem;
}

.panel {
  display: grid;
  align-content: start;
  gap: 0.35rem;
  padding: 0.55rem 0.8rem;
  border: 1px solid var(--edge);
  border-radius: 10px;
  background: var(--panel);
}

/* Each slider has a word at either end. */
.sliders {
  display: grid;
  grid-template-columns: auto minmax(0, 1fr) auto;
  align-items: center;
  gap: 0 0.6rem;
  font-size: 0.8rem;
}

.sliders input {
  width: 100%;
  height: 1.5rem;
  min-height: 0;
}

h1, h2 {
  margin: 0;
  color: var(--gold);
  font-family: var(--font-heading);
  font-weight: 500;
  letter-spacing: 0;
}

h1 { font-size: 1.85rem; font-style: italic; }
h2 { font-size: 1.3rem; }

/* A low window has no room above or below the frame, so the buttons stand beside it. */
@media (height < 38rem) and (orientation: landscape) {
  main.lights-down {
    grid-template: "screen marquee" "screen prompter" 1fr / minmax(0, 1fr) 12.5rem;
    gap: 0.3rem 0.6rem;
    max-width: calc((100dvh - 2.5rem) * 16 / 9 + 15.5rem);
    padding: 0.5rem;
  }

  .lights-down h1 { display: none; }
  .lights-down .house { display: contents; }
  .lights-down .house .proscenium { grid-area: screen; align-self: start; }
  .lights-down .house .prompter { grid-area: prompter; align-self: end; gap: 0.25rem; margin: 0; }
  .lights-down button { padding-inline: 0.6rem; }
}

/* With the lights up, the frame is no taller than leaves room for the buttons under it, and they
   scroll into view together. */
@media (height < 38rem) and (orientation: landscape) {
  main:not(.lights-down) .proscenium {
    max-width: calc((100svh - 6rem) * 16 / 9 + 22px);
    margin-inline: auto;
  }

  #screen { scroll-margin-block: 1rem 4.5rem; }

  /* A finger on the screen holds a rod, so a thumb needs room beside it to scroll. */
  @media (pointer: coarse) {
    main:not(.lights-down) .proscenium { width: min(100%, 100vw - 8rem); }
  }
}
