@import "stet/look";

@palette { color: #ffc15e; gray: cool }

/* The page is always dark. */
:root:has(.dark) {
  --background: #10132a;
  --card: #1a1e3a;
  --popover: #232849;
  --muted: #232849;
  --accent: #363d6b;
  --secondary: #2f355c;
  --border: #2f355c;
  --muted-foreground: #aab0d4;
  --radius: 10px;
  --font-heading: "Iowan Old Style", Palatino, Georgia, serif;
  --gold: #ffd166;
  --green: #5fe39a;
  --red: #ff4d5e;
  --side-width: 20rem;
}

/* The page is as wide as lets the picture and its controls fit the window's height. */
.app {
  max-width: max(60rem, (100dvh - 13.5rem) * 1.6 + var(--side-width) + 3rem);
  margin-inline: auto;
  padding: 0 1rem 0.5rem;
  font-variant-numeric: tabular-nums;
}

.app > header { display: flex; align-items: center; gap: 0 0.75rem; min-height: 3.5rem }
.app > header > :not(.levels) { flex: none }
.app :is(h1, h2, h3) { margin: 0; font-family: var(--font-heading) }
h1 { display: flex; align-items: center; gap: 0.5rem; font-size: 1.4rem }
h1 svg { color: var(--gold) }
button { touch-action: manipulation }

.level { display: grid; grid-template-columns: minmax(0, 1fr) var(--side-width); gap: 1rem }
.play { display: grid; grid-template-columns: minmax(0, 1fr); gap: 0.6rem; align-content: start }

.levels { margin-inline-start: auto; gap: 0.25rem; border: none; box-shadow: none }
.levels [role=tab] { justify-content: center; gap: 0.15rem; flex: initial; width: 2.75rem; padding-inline: 0.25rem }
.my-crossings { display: flex }
.shelf p { padding: 0.4rem 0.5rem; color: var(--muted-foreground) }
.shelf small { margin-inline-start: auto; white-space: nowrap }
.starred { color: var(--gold); fill: var(--gold) }
.crossed { color: var(--green) }

/* The picture */

/* A finger can't scroll on the picture, so it's never as high as the window. */
.stage {
  position: relative;
  width: min(100%, (100svh - 3rem) * 120 / 75);
  aspect-ratio: 120 / 75;
  margin-inline: auto;
}

.stage canvas { position: absolute; inset: 0; width: 100%; height: 100%; border-radius: 14px }
#web { touch-action: none; user-select: none }
#web.grabbable { cursor: pointer }

/* Below the picture */

.dock {
  display: flex;
  flex-wrap: wrap;
  align-items: center;
  gap: 0.5rem;
  min-height: 5rem;
  padding: 0.5rem 1rem;
  border: 1px solid transparent;
  border-radius: 14px;
  background: var(--card);
}

.dock.ended { --tone: var(--red); border-color: var(--tone); background: color-mix(in srgb, var(--tone) 14%, var(--card)) }
.dock.won { --tone: var(--green) }
.dock > :is(hgroup, p) { flex: 1 1 16rem }
.dock h3 { font-size: 1.15rem }
.dock p { color: var(--muted-foreground) }
.dock.ended p { color: var(--foreground) }

/* A report of three lines fits beside the adjuster, so the controls below it stay put. */
.dock hgroup { gap: 0.1rem }
.dock hgroup h3 { line-height: 1.15 }
.dock hgroup p { margin: 0; line-height: 1.2 }
@media (min-width: 80rem) { .dock hgroup { margin-block: -0.4rem } }

.adjuster { display: flex; align-items: center; gap: 0.3rem; margin-inline: auto }
.adjuster button { min-width: 2.5rem; min-height: 2.5rem; padding-inline: 0.5rem }
.adjuster div { display: grid; min-width: 5.5rem; text-align: center; line-height: 1.25 }
.adjuster b { font-size: 1.1rem }

.controls { display: flex; flex-wrap: wrap; align-items: center; gap: 0.5rem 0.75rem }
.controls .go { min-width: 11.5rem; min-height: 2.75rem; font-size: 1rem }
.controls input { flex: 1; width: 6rem }
.distance { min-width: 5.5rem; color: var(--muted-foreground) }

/* The figures */

aside {
  display: flex;
  flex-direction: column;
  gap: 0.75rem;
  padding: 1rem;
  border-radius: 14px;
  background: var(--card);
  contain: size;
  min-height: min(100dvh - 5.5rem, 44rem);
  overflow-y: auto;
}

aside > * { flex: none }
aside table { font-size: 0.875rem }
aside :is(#ropes, #anchors, .places, table, thead, tr, th, td) { background: transparent; box-shadow: none }
#ropes th:nth-child(2) { text-align: center }

/* The pull takes the spare room, so that the buttons stay put as its figure changes. */
#ropes th:nth-child(3) { width: 100% }
aside :is(th, td) { height: 1.8rem; padding: 0 0.5rem; white-space: nowrap }
aside td button.icon { width: 1.6rem; min-width: 0; height: 1.6rem; min-height: 0; padding: 0 }

/* A worst stays put as the load beside it changes, and a huge figure wraps before it's cut off. */
#anchors th:is(:nth-child(2), :nth-child(3)) { width: 28% }
#anchors td:is(:nth-child(2), :nth-child(3)) { white-space: normal }
#anchors button { color: inherit; font: inherit; text-align: end; white-space: inherit; text-decoration: underline dotted }

.briefing { display: grid; gap: 0.4rem }
.briefing header { display: flex; align-items: center; justify-content: space-between }
.briefing h2 { font-size: 1.3rem }
.app h2, .shelf span { overflow-wrap: anywhere }
.facts { display: flex; flex-wrap: wrap; gap: 0.1rem 0.8rem; color: var(--muted-foreground); font-size: 0.8rem }
.facts span { display: flex; align-items: center; gap: 0.25rem }

/* A typed edit can withdraw the star as the next press begins, which mustn't move what's pressed. */
aside:has(.crossing-tools) .briefing { min-height: 8.25rem; align-content: start }
.crossing-tools { display: flex; align-items: center; gap: 0.5rem }
.crossing-tools .icon { margin-inline-start: auto }

.supply p { display: flex; justify-content: space-between; align-items: baseline; color: var(--muted-foreground); font-size: 0.8rem }
.supply b { color: var(--foreground); font-size: 0.95rem }
.bar { height: 0.5rem; margin-top: 0.3rem; border-radius: 1rem; background: var(--border); overflow: hidden }
.bar div {
  height: 100%;
  background: repeating-linear-gradient(120deg, var(--gold) 0 5px, #c9923a 5px 7px);
  transition: width 0.2s;
}

.stepper { display: flex; align-items: center; justify-content: center }
.stepper span { min-width: 2.8rem; text-align: center }

.legend { display: flex; gap: 0.75rem; color: var(--muted-foreground); font-size: 0.75rem }
.legend > span { padding-top: 4px; border-top: 2px dashed white }
.legend div {
  display: flex;
  flex: 1;
  justify-content: space-between;
  padding-top: 6px;
  background: linear-gradient(90deg, #5cd6ff, #5fe39a, #ffe45c, #ff9a3d, #ff4d5e) top / 100% 4px no-repeat;
}

.tie-form { font-size: 0.85rem }
.tie-form form { display: grid; grid-template-columns: 1fr 1fr auto; gap: 0.3rem }
.tie-form select { width: 100%; min-width: 0 }

.editor { display: grid; grid-template-columns: minmax(0, 1fr); gap: 0.75rem; outline: none }
.editor label { gap: 0.1rem; color: var(--muted-foreground); font-size: 0.8rem }
.editor :is(input, select) { width: 100%; min-width: 0 }
.editor form { display: grid; grid-template-columns: 1.3fr 1fr 1fr auto; gap: 0.3rem }
.editor form button { align-self: end }
.settings { display: grid; grid-template-columns: 1fr 1fr; gap: 0.4rem }
.settings > :first-child { grid-column: 1 / -1 }
.places :is(th, td) { padding-inline: 0.2rem }
.places th { text-align: start }
.places th:first-child { width: 100% }
.places th:last-child { min-width: 5.5rem }
.places :is(input, .anchor-switch) { height: 1.6rem; min-height: 0; padding: 0 0.3rem }
.places input { width: 3.6rem }
.places td:last-child input { width: 100% }
.places button { vertical-align: middle }
.anchor-switch { width: 2.8rem; gap: 0.15rem }
.anchor-switch[aria-pressed=true] { border-color: var(--gold); color: var(--gold) }

.app dialog h2 { margin-bottom: 0.75rem; font-size: 1.3rem }
.help { width: 38rem }
.help h2 { outline: none }
.help ol { display: grid; gap: 0.3rem }

@media (max-width: 56rem) {
  .app { padding-inline: 0.5rem }
  .level { grid-template-columns: minmax(0, 1fr) }
  .controls .go { order: -2; flex: 1 1 55% }
  .history { order: -1 }
  h1 { font-size: 1.2rem }
  .app > header { flex-wrap: wrap; column-gap: 0 }

  /* The words below it change, and mustn't move its buttons from under a finger. */
  .adjuster { order: -1 }
  .extras { margin-inline-start: auto }
  .app > header { padding-block: 0.5rem }
  .levels { order: 1; width: 100%; gap: 0 }
  .my-crossings { order: 2; width: 100%; justify-content: space-between; margin-top: 0.25rem }
  .levels [role=tab] { flex: 1; min-width: 0 }
  aside { contain: none; min-height: 0 }
  aside td button.icon { width: 2.4rem; height: 2.4rem }
  #anchors button { min-height: 2.4rem }
  .places :is(input, .anchor-switch) { height: 2.2rem }
}
