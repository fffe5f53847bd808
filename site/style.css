@import "stet/look";

@palette { color: #145da0 }

:root { --font-size: 15px; --sea: #0b2540 }

/* Night colors are pale, so they'd hardly show on paper. */
@media screen {
  :root[data-lights=night]:not(:has(.lights-usual)), :root:has(.lights-night) { color-scheme: dark }
}

/* ## The frame, and signing in */

.masthead, .masthead nav { background: var(--sea) }
.masthead :is([aria-current], [aria-pressed=true], [aria-expanded=true]), .masthead :is(nav a, .ghost):hover { background: #ffffff1f }
/* Five links and a name don't fit across a tablet. */
@media (48rem <= width < 62rem) { .masthead :is(nav svg, .wide-only) { display: none } }
.lobby { display: grid; grid-template-rows: auto 1fr; min-height: 100dvh }
.lobby > header {
  display: grid; gap: 1rem; align-content: center; padding: clamp(1.5rem, 6vw, 5rem); color: #d5e6f5;
  background: linear-gradient(var(--sea) 35%, #14507f);
}
.lobby > header svg { width: 3rem; height: 3rem }
.lobby > header p { max-width: 28rem; margin: 0; font-size: 1.125rem }
.lobby > header .lobby-title { color: white; font-size: clamp(1.75rem, 4vw, 3rem); font-weight: 700; line-height: 1.1 }
@media (min-width: 50rem) {
  .lobby { grid-template: 1fr / 1fr 1fr }
  .lobby > main { align-self: center }
}
.sign-in { width: 100%; max-width: 24rem; margin-inline: auto }
.signed-out { visibility: hidden }
.sign-in-again { width: 26rem; border: 0; background: none; box-shadow: none }
.sign-in-again[open] { display: grid; gap: 1rem }
.sign-in-again > .row { order: -1 }
.sign-in-again::backdrop { background: var(--background) }

/* ## Layout and forms */

.fields { display: grid; grid-template-columns: repeat(auto-fit, minmax(11rem, 1fr)); gap: 1rem; align-items: start }
dialog.roomy { width: 38rem }
dialog textarea { min-height: 6rem }
.fields.ticks { gap: .5rem 1rem }
.lookup > * { width: 100%; max-width: none }
.lookup input { width: 100%; height: 3rem; font-size: 1.125rem }
.people > li { align-items: center; column-gap: .75rem }
.people > li > .badge { align-self: center }
.account { align-items: start }
td small { display: block; color: var(--muted-foreground) }

/* A main column, with a narrow one beside it that goes below on a small screen. */
.with-aside { display: grid; gap: 2rem; align-items: start; grid-template-columns: minmax(0, 1fr) }
@media (min-width: 60rem) { .with-aside { grid-template-columns: minmax(0, 1fr) 20rem } }

/* ## Where a topic's notes come from */

/* Each source of a topic's notes has one color and one kind of edge, so it can be told on paper too. */
.source-own, .note.own { --tone: var(--primary-text); --edge: solid }
.source-borrowed, .note.borrowed { --tone: light-dark(#8a5200, #e9b45c); --edge: dashed }
.source-refitted, .note.past { --tone: light-dark(#6b4aa8, #bba4e8); --edge: dotted }
.source-nothing { --tone: var(--muted-foreground); --edge: solid }
.note.retired { --tone: var(--foreground) }
.badge.source-refitted { color: var(--tone); background: color-mix(in oklab, var(--tone) 12%, transparent) }

.tiles { display: grid; grid-template-columns: repeat(2, 1fr); gap: .5rem; margin-bottom: 1.75rem; padding: 0; list-style: none }
.tiles li { display: grid; margin: 0 }
@media (min-width: 30rem) { .tiles { grid-template-columns: repeat(3, 1fr) } }
@media (min-width: 60rem) { .tiles { grid-template-columns: repeat(6, 1fr) } }
.tile {
  display: grid; grid-template-columns: auto 1fr; gap: .25rem .5rem; align-content: start; align-items: center;
  padding: .75rem; border: 1.5px var(--edge) var(--tone); border-radius: var(--radius);
  background: color-mix(in oklab, var(--tone) 7%, transparent); color: var(--foreground); text-decoration: none;
}
.tile:hover { background: color-mix(in oklab, var(--tone) 14%, transparent) }
.tile.source-nothing { border-color: var(--border); background: none }
.tile svg, .tile .count { color: var(--tone) }
.tile .count, .tile .badge { grid-column: 2; justify-self: start }
.on-sisters { grid-column: 1 / -1; margin-top: .25rem; padding-top: .375rem; border-top: 1.5px var(--edge) var(--tone); color: var(--tone); font-size: .8125rem; font-weight: 600 }

.marks { display: flex; gap: .375rem }
.mark {
  position: relative; display: grid; flex: none; place-items: center; width: 2rem; height: 2rem;
  border: 1.5px var(--edge) var(--tone); border-radius: var(--radius); color: var(--tone);
}
.mark.source-own { background: var(--tone); color: var(--background) }
.mark.source-borrowed { background: color-mix(in oklab, var(--tone) 14%, transparent) }
.mark.source-nothing { border-color: var(--border); color: color-mix(in oklab, var(--tone) 50%, transparent) }
.mark.has-caution::after {
  content: ""; position: absolute; inset: -5px -5px auto auto; width: 11px; height: 11px;
  border: 2px solid var(--background); border-radius: 50%; background: var(--destructive);
}
td .caption { display: none }
.key { display: flex; flex-wrap: wrap; gap: .5rem 1.25rem; padding: 0; color: var(--muted-foreground) }
.key li, .covered { display: flex; align-items: center; gap: .5rem; margin: 0 }
.key .mark, .covered .mark { width: 1rem; height: 1rem; border-radius: 4px }

/* ## Topics and notes */

.topic { display: grid; gap: .625rem; padding-block-end: 1.75rem; scroll-margin-top: 4.5rem; outline: none }
.topic > * { margin: 0 }
.topic > header { display: flex; flex-wrap: wrap; align-items: center; gap: .5rem .75rem; min-height: 2rem }
.topic > header h2 { display: flex; flex: none; align-items: center; gap: .5rem; margin: 0; font-size: 1.125rem }
.topic > header h2 svg { color: var(--muted-foreground) }
.gap { color: var(--muted-foreground) }
.hidden-cautions { display: grid; gap: .25rem; padding: 0; color: var(--tone); font-weight: 600; overflow-wrap: anywhere }
.hidden-cautions li { display: flex; gap: .375rem; align-items: center; max-width: none; margin: 0; break-inside: avoid }
.history { padding: 0; border: 0 }
.history summary { width: fit-content; padding-block: .125rem; color: var(--muted-foreground); font-weight: 400 }
.history .note { margin-top: .625rem }

.note {
  display: grid; gap: .375rem; padding: .75rem 1rem; break-inside: avoid;
  border: 1px solid var(--border); border-radius: var(--radius); background: var(--card);
}
.note > p, .byline { max-width: none; margin: 0 }
.note.borrowed, .note.past { border: 1.5px var(--edge) var(--tone); background: color-mix(in oklab, var(--tone) 6%, var(--card)) }
.note.caution:not(.past) { box-shadow: inset 4px 0 var(--destructive) }
.note.past .note-text, .note.past .danger { color: var(--muted-foreground) }
.note-text { font-size: 1.0625rem; white-space: pre-line; overflow-wrap: anywhere }
.note-text svg { display: inline; margin-inline-end: .375rem; vertical-align: -.125em }
.note-subject { display: flex; flex-wrap: wrap; align-items: center; gap: .25rem .625rem }
.note-subject > a { font-weight: 700 }
.borrowers { margin-inline-start: auto; color: var(--tone) }
.logbook { display: grid; gap: .75rem; max-width: 52rem }
.logbook > * { margin: 0 }
.note-label { display: flex; gap: .375rem; align-items: center; color: var(--tone); font-weight: 600; overflow-wrap: anywhere }
.note-label a, .hidden-cautions a { color: inherit; text-decoration: underline }
.note-label svg, .hidden-cautions svg { flex: none }
.note > footer { display: flex; flex-wrap: wrap; align-items: center; gap: .25rem }
.author-buttons { display: flex; gap: .25rem }
.byline { flex: 1 1 14rem; color: var(--muted-foreground); overflow-wrap: anywhere }

/* ## Beside a briefing */

.panel { display: grid; gap: .75rem; padding: .75rem 1rem 1rem; border-radius: var(--radius); background: var(--muted); outline: none; overflow-wrap: anywhere }
.panel > :not(dialog), .refit > p { margin: 0 }
.panel > header { display: flex; align-items: center; justify-content: space-between; min-height: 2rem }
.panel > header h2 { margin: 0; font-size: 1rem }
.facts { display: grid; grid-template-columns: 1fr 1fr; gap: .625rem 1rem }
.facts dt { color: var(--muted-foreground); font-size: .8125rem; font-weight: 400 }
.facts dd { margin: 0 }
.facts dd:not(.muted) { font-weight: 600 }
.badges { display: flex; flex-wrap: wrap; gap: .25rem }
.refit { display: grid; gap: .25rem; padding-inline-start: .75rem; border-inline-start: 2px solid var(--border) }
.refit .actions { margin-inline-start: -.5rem }
.sister { display: grid; gap: .125rem; justify-items: start }
.sister > a { font-weight: 600 }

/* ## A ship's cautions as text */

.caution-text { padding: .75rem }
.caution-text > .row { flex-wrap: nowrap }
.caution-text button { flex: none; border: 1px solid var(--border); background: var(--background) }
.caution-text p { margin: 0 }
/* The look would dash its edge, which here means borrowed. */
.caution-text textarea { width: 100%; max-width: none; max-height: 60dvh; border-style: solid; background: var(--background); color: var(--foreground) }

/* ## Sister groups */

.group-cards { display: grid; grid-template-columns: repeat(auto-fill, minmax(min(19rem, 100%), 1fr)); gap: 1rem; padding: 0; list-style: none }
.group-cards li { display: grid; margin: 0 }
.group-cards .card { display: grid; gap: .375rem; align-content: start; color: inherit; text-decoration: none; overflow-wrap: anywhere }
.group-cards .card:hover { border-color: var(--primary-text) }
.group-cards :is(h2, p) { margin: 0 }
.add-sister { max-width: 30rem; margin-top: 1rem }
.add-sister input { width: 100% }

/* ## Convoys */

.convoys td, .convoy-heading h1, .placed, .silent { overflow-wrap: anywhere }
.sailing { display: flex; flex-wrap: wrap; gap: .125rem 1rem; margin: 0; padding: 0; list-style: none }
.sailing li { margin: 0 }
.placed { display: flex; gap: .375rem }
.place { flex: none; min-width: 1.5rem; font-weight: 700; font-variant-numeric: tabular-nums }
.ship-picker { width: 100% }
.more-ships { margin: 0; padding: .25rem .5rem }
.berth { flex: 1; min-width: 0; overflow-wrap: anywhere }
.order-clash { padding: .75rem; border: 1.5px solid var(--destructive); border-radius: var(--radius) }
.order-clash .fields { grid-template-columns: 1fr 1fr; align-items: stretch; margin-top: .5rem }
.order-clash [role=group] { display: grid; grid-template-rows: auto 1fr auto; gap: .375rem; justify-items: start; overflow-wrap: anywhere }
.order-clash :is(p, ol, li) { margin: 0 }
.convoy-topics { max-width: 52rem }
.left-out { margin-block: 1.25rem; max-width: none; font-weight: 600 }
.silent { max-width: none }
.uses { display: flex; flex-wrap: wrap; gap: .375rem }
.observed { flex-basis: 100% }
.use { padding: 0 .5rem; border: 1.5px var(--edge) var(--tone); border-radius: var(--radius); color: var(--tone) }

/* ## On paper */

@media screen { .printed-warning { display: none } }
.printed-warning { max-width: none; padding: .5rem .75rem; border: 2px solid; font-weight: 700 }

@media print {
  :root { color-scheme: light }
  .topic :is(button, .author-buttons), .panel button, main > header button, .masthead, .caution-text { display: none }
  .tiles { grid-template-columns: repeat(3, 1fr) }
  /* Inside a grid, a label that's repeated over many sheets can keep Chromium from ever finishing. */
  .topic, .logbook { display: block }
  .topic { padding-block-end: 1.125rem }
  .topic > *, .logbook > * { margin-block-end: .625rem }
  .note-text.many-lines { white-space: normal }
  .topic > header { break-after: avoid }
  /* A table's header is repeated on each sheet, so a note that's longer than one keeps its label. */
  .note:has(> .note-label) { display: table; width: 100%; table-layout: fixed; border-collapse: separate }
  .note-label { display: table-header-group; break-inside: avoid }
  .note-label svg { display: inline; margin-inline-end: .375rem; vertical-align: -.125em }
  .note-label ~ .note-text { margin-block: .375rem }
  .panel { border: 1px solid var(--border); break-inside: avoid }
  .mark { print-color-adjust: exact }
  .captioned { display: grid; grid-template: auto auto / repeat(6, 3.5rem); grid-auto-flow: column; gap: .125rem .5rem }
  td .caption { display: grid; align-content: start; color: var(--foreground); font-size: .625rem; line-height: 1.15; white-space: normal }
  .convoy-ships tr { break-inside: avoid }
  .convoy-ships :is(th, td) { padding-inline: .25rem }
  .convoy-ships td:first-child { width: 100% }
  .convoy-ships td > span:not(.muted) { white-space: nowrap }
  .convoy-topics .topic { padding-block-end: .5rem }
  .convoy-topics .topic > * { margin-block-end: .5rem }
  .convoy-topics .topic > :not(.note, :last-child) { break-after: avoid }
  /* A header is repeated only if it takes under a quarter of a sheet, so many long names run on. */
  .uses { gap: .125rem .25rem; font-size: .8125rem; line-height: 1.2 }
  .crowded { display: block; font-size: .625rem; word-break: break-all }
  .crowded .use { padding: 0 0 0 1em; border: 0 }
}
