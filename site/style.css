@import "stet/look";

/* Deep teal on the warm grays of bone and limestone. */
@palette { color: #1d6470; gray: warm }

:root { --font-heading: "Iowan Old Style", Charter, "Bitstream Charter", Georgia, serif }

.account { display: flex; align-items: center; gap: 0.5rem; color: inherit; text-decoration: none }
.note { white-space: pre-line; overflow-wrap: anywhere }
hgroup { min-width: 0; overflow-wrap: anywhere }
.short-form { max-width: 28rem }
main > .alert { max-width: none; overflow-wrap: anywhere }
main > .stats { margin-bottom: 1.75rem }
.people { align-items: start }
.alert button { background: var(--background) }
form > p, .alert.stack > p { margin-block: 0 }

/* A project's code, such as P7. */
.code {
  padding: 0.1em 0.4em;
  border-radius: 0.3em;
  background: var(--muted);
  color: var(--muted-foreground);
  font: 600 0.8em ui-monospace, Menlo, Consolas, monospace;
  vertical-align: 0.08em;
}

/* Each kind of read has one color, in every bar and legend. */
:root {
  --delivered: light-dark(#1d6470, #5fb4c0);
  --planned: light-dark(#8cc3ca, #2f6f79);
  --short: light-dark(#d98a26, #e5a24a);
  --waiting: light-dark(#d6d0c6, #57524b);
  --top-up: light-dark(#b9d29a, #55702f);
  --lab: light-dark(#8d7ba8, #a594c2);
}
.tone-delivered { background: var(--delivered) }
.tone-planned { background: var(--planned) }
.tone-short { background: var(--short) }
.tone-waiting { background: var(--waiting) }
.tone-top-up { background: var(--top-up) }
.tone-lab { background: var(--lab) }

.bar { display: flex; gap: 2px; height: 0.625rem; min-width: 8rem; border-radius: 3px; overflow: hidden }
.large > .bar { height: 1.25rem; border-radius: 5px }
.bar > span { min-width: 2px }
.bar, .legend i { print-color-adjust: exact }
.legend { display: flex; flex-wrap: wrap; gap: 0.25rem 1rem; padding: 0; list-style: none; color: var(--muted-foreground); font-size: 0.875em }
.legend li { margin: 0 }
.legend i { display: inline-block; width: 0.7em; height: 0.7em; margin-inline-end: 0.4em; border-radius: 2px }
.legend i.mine { height: 0.3em; background: var(--foreground); vertical-align: middle }
.legend .number { color: var(--foreground); font-weight: 600 }

/* A researcher's projects. The whole card is its title's link. */
.cards { display: grid; grid-template-columns: repeat(auto-fill, minmax(min(24rem, 100%), 1fr)); gap: 1rem }
.project { position: relative; --gap: 0.75rem; align-content: start }
.project:hover { border-color: var(--primary) }
.project > * { margin-block: 0 }
.project > header { display: flex; flex-wrap: nowrap; align-items: baseline; justify-content: space-between; gap: 1rem }
.project h2 { min-width: 0; font-size: 1.15rem; overflow-wrap: anywhere }
.project h2 a { color: inherit; text-decoration: none }
.project h2 a::after { content: ""; position: absolute; inset: 0 }
.project strong { font-size: 1.5rem }
.outlook { display: flex; align-items: center; gap: 0.5rem; font-size: 0.875em }
.outlook svg { flex: none; color: var(--muted-foreground) }

/* What the sequencer is doing. */
.banner {
  display: flex;
  flex-wrap: wrap;
  align-items: center;
  gap: 0.75rem 1rem;
  padding: 1rem 1.25rem;
  border-radius: var(--radius);
  background: color-mix(in srgb, var(--delivered) 10%, var(--background));
}
.banner > svg { width: 1.75rem; height: 1.75rem; color: var(--delivered) }
.banner > p { display: grid; flex: 1 1 12rem; max-width: none; margin: 0 }
.banner > .button:not(.primary) { background: var(--background) }

.hold > div { flex: 1 1 16rem; min-width: 0; overflow-wrap: anywhere }
.hold p { margin: 0.25rem 0 0 }

/* A run's settings */
.draft-fields { --column-width: 13rem; --gap: 1rem; align-items: start }
.settings { display: flex; flex-wrap: wrap; gap: 0.25rem 1.5rem; padding: 0; list-style: none; color: var(--muted-foreground) }
.settings li { margin: 0 }
.settings .number { color: var(--foreground); font-weight: 600 }
main > .stats:has(+ .settings) { margin-bottom: 1rem }
form > .settings { margin-block: 0 }

/* The draft of a run. A share that's too narrow for its words shows only its color. */
.flow-cell {
  display: flex;
  height: 4.5rem;
  border-radius: var(--radius);
  overflow: hidden;
  background: repeating-linear-gradient(135deg, var(--waiting) 0 2px, var(--muted) 2px 8px);
  print-color-adjust: exact;
}
.flow-cell > span {
  container-type: inline-size;
  display: flex;
  flex-direction: column;
  justify-content: center;
  min-width: 3px;
  box-shadow: inset -2px 0 var(--background);
  text-align: center;
  line-height: 1.3;
}
.flow-cell > .tone-short { color: #2b1a04 }
.flow-cell > .mine { border-bottom: 5px solid var(--foreground) }
.flow-cell small { color: inherit }
@container (width < 3.25rem) { .flow-cell small { display: none } .flow-cell b { font-size: 0.75rem } }
@container (width < 1.4rem) { .flow-cell b { display: none } }
figure.stack { margin-inline: 0; --gap: 0.75rem }
/* A table aligns numbers to the right, but a first column is a name, even if it sorts by one. */
table :is(th, td):first-child { text-align: start }
table th:first-child button { flex-direction: row }
/* A row's or a card's link covers all of it, and would otherwise keep the pointer from a tooltip. */
.number[data-tip] { position: relative; z-index: 1 }
.position { display: inline-block; min-width: 1.75em; color: var(--muted-foreground); font-variant-numeric: tabular-nums }
tr:has(.left-out) { --row-background: color-mix(in srgb, var(--muted) 60%, var(--background)) }
.project-link { color: inherit; font-weight: 500; text-decoration: none }
.project-link:hover { text-decoration: underline }

/* Results */
.badge.extra { background: color-mix(in srgb, var(--lab) 22%, transparent); color: var(--foreground) }
.tone-unassigned, .tone-controls { background: color-mix(in srgb, var(--lab) 45%, var(--background)) }
.against-plan { position: relative; min-width: 11rem; padding-block: 0.25rem }
.against-plan .bar { gap: 0 }
.against-plan .bar > span { min-width: 0 }
.against-plan > b { position: absolute; inset-block: 0; width: 2px; margin-left: -1px; background: var(--foreground) }
.report-drop { padding: 1rem; border: 1px dashed var(--muted-foreground); border-radius: var(--radius) }
form.results { max-width: none }
form.results > .columns { max-width: 40rem; --column-width: 14rem }
.count-field { display: inline-grid }
.count-field input { width: 10rem; text-align: end; font-variant-numeric: tabular-nums }
.corrections { overflow-wrap: anywhere }
.corrections p { margin: 0.15rem 0; font-variant-numeric: tabular-nums }

/* Signing in */
.welcome {
  display: grid;
  grid-template-columns: repeat(auto-fit, minmax(min(20rem, 100%), 1fr));
  align-items: center;
  align-content: center;
  gap: 2rem 4rem;
  max-width: 60rem;
  min-height: 100dvh;
  margin-inline: auto;
  padding: 1.5rem;
}
.welcome h1 { font-size: clamp(1.75rem, 4vw, 2.5rem); line-height: 1.15 }
.welcome .brand { display: flex; align-items: center; gap: 0.5rem; color: var(--primary-text); font-weight: 600 }
.sign-in { width: 100%; max-width: 24rem; margin-inline: auto }
.signed-out { visibility: hidden }
.sign-in-again { width: 26rem; border: 0; background: none; box-shadow: none }
.sign-in-again[open] { display: grid; gap: 1rem }
.sign-in-again > .row { order: -1 }
.sign-in-again::backdrop { background: var(--background) }
