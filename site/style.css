@import "stet/look";

@palette { color: #ffc857; gray: cool }

:root:has(.dark) {
  --amber: #ffc857;
  --blue: #7fd4ff;
  --green: #5ee6a0;
  --red: #ff7d78;
  --well: #0b1024;
  --background: #070a18;
  --card: #121933;
  --popover: #121933;
  --secondary: #232d52;
  --accent: #2d3966;
  --muted: #1b2446;
  --border: #29335a;
  --muted-foreground: #a9b6cf;
  --primary: #ffc857;
  --primary-foreground: #10162b;
}

/* A scroll bar that came and went would move the buttons sideways. A larger window never needs one. */
@media (width <= 760px), (height < 50rem) {
  :root { overflow-y: scroll }
}

/* The picture is 3 by 2, and as wide as it can be while the page still fits the window. */
.game {
  /* The rest of the page's height is its padding (28px), the header and the gap under it (56px),
     the status line (42px) and the gauges (78px), and then the timeline with the gap over it. */
  --frame-height: 204px;
  --timeline-height: 70px;
  display: grid;
  grid-template-columns: minmax(0, max(28rem, (100dvh - var(--frame-height) - var(--timeline-height)) * 1.5)) 21rem;
  grid-template-rows: auto auto 1fr;
  place-content: start center;
  gap: 12px 14px;
  padding: 12px 16px 16px;

  /* For its foot to stay put, the page fills the window, or else has room for the longest report. */
  --least-height: min(100svh, 50rem);
  min-height: max(var(--least-height), var(--held-height));
}

/* Buttons are larger on a touch screen. */
@media (pointer: coarse) {
  .game { --timeline-height: 88px }
}

.game > header {
  grid-column: 1 / -1;
  display: flex;
  flex-wrap: wrap;
  align-items: center;
  gap: 8px 14px;
  min-height: 44px;
}

h1, h3, #status { margin: 0 }
h1 { flex: 1; font-size: 1.4rem; white-space: nowrap }
h1 span { color: var(--amber) }

.toolbar { display: flex; gap: 2px }
.toolbar [aria-pressed=true] { color: var(--amber) }

.window, .timeline, .console { border: 1px solid var(--border); border-radius: 14px; background: var(--card) }
.window { align-self: start; overflow: hidden }
.timeline { grid-area: 3 / 1; align-self: start; padding: 0 12px }
.console { grid-area: 2 / 2 / span 2; display: flex; flex-direction: column; gap: 16px; padding: 16px }
.console h2 { font-size: 1.3rem }
.console hgroup p { margin-top: 6px; color: var(--muted-foreground) }
.console hgroup .guided { color: var(--blue) }

/* A second line takes no more room than one does. */
#status { display: grid; place-items: center; min-height: 2.625rem; padding: 0 12px; line-height: 1.3; text-align: center }

/* A small window is either narrow or short. A query can't be given a name, so each of the three is
   written once, here, with its rules for every view. A view's own sheet comes after this one, so a
   rule that overrides it needs the more specific selector, such as one that begins with .game. */

/* Any small window. */
@media (width <= 760px), (height <= 600px) {
  .game { --least-height: 100svh }
  h1, .console h2 { font-size: 1.05rem }
  .console hgroup p { margin-top: 0; font-size: 0.8rem }
  #status { min-height: 48px; padding-block: 4px; font-size: 0.8rem; line-height: inherit }

  /* A control that gets the focus is scrolled clear of Throw and Drift. The picture needn't be. */
  :root { scroll-padding-block: 4px 64px }
  #action { scroll-margin-bottom: -64px }

  .game nav button { padding-inline: 0 }
  .game .tool svg { width: 30px; height: 30px }
  .game .sliders { gap: 0 }

  /* Throw and Drift wait at the window's bottom until their own place scrolls into sight. */
  .game .main { position: sticky; bottom: 0; margin: -6px -8px; padding: 6px 8px }
}

/* A narrow window, such as a phone held upright. */
@media (width < 560px), (width <= 760px) and (height > 600px) {
  .game { display: flex; flex-direction: column; gap: 8px; padding: 8px }
  .window, .timeline { align-self: stretch }

  /* The briefing goes above the picture, so that the picture and the controls fit on one screen. */
  .console { display: contents }
  .game > header, .console hgroup { order: -1 }

  .game nav { order: 1; width: 100% }

  /* A finger on the picture can't scroll, so it takes no more than 70% of the window's height. */
  .game canvas { max-width: 105svh; margin-inline: auto }

  .game .slider { grid-template-columns: 4.5rem 1fr 4rem }
  .game .slider .track { grid-area: 1 / 2 }
  .game .main { background: var(--background) }
}

/* A short window, such as a phone held sideways. The picture leaves 128px for the status line and
   the gauges, which stay in sight with it while the controls scroll by. If it can have 26rem and
   still leave room for the header too, it does. */
@media (width >= 560px) and (height <= 600px) {
  .game {
    --picture-width: max(clamp(18rem, (100svh - 128px) * 1.5, 26rem), (100svh - 176px) * 1.5);
    grid-template-columns: minmax(0, var(--picture-width)) minmax(15.5rem, 1fr);
    gap: 4px 8px;
    max-width: calc(var(--picture-width) + 28rem);
    margin-inline: auto;
    padding: 6px 8px;
  }

  .game > header { flex-wrap: nowrap; gap: 6px }
  h1 { flex: 1 0 8.5rem; font-size: 0.95rem; line-height: 1.15; white-space: normal }
  h1 span { white-space: nowrap }

  .window { grid-area: 2 / 1 / span 2; position: sticky; top: 6px }
  .timeline { grid-area: 2 / 2; padding: 0 8px }
  #status { padding: 0 8px; line-height: 1.2 }
  .console { grid-area: 3 / 2; gap: 8px; padding: 8px }

  .game nav { flex: 0 1 22rem; gap: 2px; min-width: 0 }
  .game .gauge { padding: 3px 6px 7px; line-height: 1.15 }
  .game .bag { gap: 2px }
  .game .tool { padding-inline: 0 }
  .game .buttons .ghost { gap: 4px; padding-inline: 2px }
  .game .main { background: var(--card) }
  .game .main > :not(.primary) { flex-basis: 4.5rem }
  .game .main .primary { min-width: 0; font-size: 0.9rem; line-height: 1.15; white-space: normal }
}

/* A contrast theme. The look gives a pressed button the theme's Highlight, and stops the browser from
   replacing its other colors, so each that's set for one has to be set again for this. */
@media (forced-colors: active) {
  .toolbar [aria-pressed=true] { color: HighlightText }

  /* Without this, Chromium leaves a label gray once its button is enabled. */
  button:disabled { color: GrayText }
}
