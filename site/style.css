@import "stet/look";

/* Wampum is purple and white, and so is the book. */
@palette { color: #5b2a86 }

:root {
  --radius: 10px;
  --font-heading: "Iowan Old Style", "Palatino Linotype", Palatino, Georgia, "Liberation Serif", serif;
  --deep-purple: #2e1448;
}

h1 { font-size: 2rem }

/* Signing in */
.doorway { display: grid; grid-template-columns: 1fr 1fr; min-height: 100dvh }
.doorway > aside { display: grid; align-content: center; gap: 1rem; padding: clamp(1.5rem, 6vw, 5rem); background: var(--deep-purple); color: #e9def5 }
.doorway > aside > p { margin: 0 }
.doorway .brand { display: flex; align-items: center; gap: 0.5rem; color: inherit; font-weight: 600 }
.doorway .motto { color: white; font: 700 clamp(1.75rem, 4vw, 3.25rem) / 1.1 var(--font-heading) }
.doorway > main { place-self: center; width: min(100%, 28rem); padding: 1.5rem }
.doorway h1 { font-size: 1.5rem }
.sign-in { width: 100%; max-width: 25rem; margin-inline: auto }
.signed-out { visibility: hidden }
.sign-in-again { width: 26rem; border: 0; background: none; box-shadow: none }
.sign-in-again[open] { display: grid; gap: 1rem }
.sign-in-again > .row { order: -1 }
.sign-in-again::backdrop { background: var(--background) }
fieldset[name=code] { display: contents }

/* The frame */
@media screen {
  .shell > header { --muted-foreground: #cbb8e0; background: var(--deep-purple); color: white }
  .shell > header > nav { background: var(--deep-purple) }
  .shell > header nav a:is([aria-current], :hover) { background: #ffffff1f; color: white }
  .shell > header nav svg { color: inherit }
}
.problem { padding: 3rem 1.5rem; text-align: center }
.columns { --column-width: 21rem }
main .alert { max-width: none }
.account { flex-wrap: nowrap; justify-content: space-between }
.account > a { display: flex; align-items: center; gap: 0.6rem; min-width: 0; color: inherit; line-height: 1.25; text-decoration: none }
.account small { display: block; color: var(--muted-foreground); text-transform: capitalize }

/* Forms */
.confirm p { white-space: pre-line }
.form-dialog { width: 32rem }
.form-dialog > h2 { margin-bottom: 1rem; font-size: 1.35rem }
.short-form { max-width: 28rem }
.choices { display: grid; grid-template-columns: repeat(auto-fill, minmax(12rem, 1fr)); gap: 0.5rem }
.pair { display: grid; grid-template-columns: repeat(auto-fit, minmax(10rem, 1fr)); gap: 1rem }
.two-lines { display: grid; gap: 0.1rem }
.two-lines > *, .history p, .log p, .card > header { margin: 0 }
td:has(.two-lines) { padding-block: 0.6rem }

/* Clubs */
.tiles { display: grid; grid-template-columns: repeat(auto-fill, minmax(min(100%, 19rem), 1fr)); gap: 1rem; padding: 0; list-style: none }
.tiles > li { position: relative; justify-content: space-between; margin: 0 }
.tiles > li:hover { border-color: var(--primary-text) }
.tiles h2 { font-size: 1.15rem }
.tiles h2 a::after { content: ""; position: absolute; inset: 0 }
.masthead { display: flex; align-items: center; gap: 1rem }
header > .masthead { --crest-size: 1.3rem; flex: 1 1 18rem }
.suspended > header > .two-lines { flex: 1 }
.suspended h3 { font-size: 1.15rem }
.suspended .case-ledger { padding-top: 1rem; border-top: 1px solid var(--border) }
.case-ledger > header { display: flex; flex-wrap: wrap; align-items: center; justify-content: space-between; gap: 0.5rem 1rem; margin-bottom: 0.5rem }
.case-ledger > header a { font-weight: 600 }
.crest { display: inline-grid; flex: none; place-items: center; width: 2.5em; height: 2.75em; border-radius: 0.3em 0.3em 50% 50%; color: white; font-size: var(--crest-size, 0.9rem); font-weight: 700; print-color-adjust: exact }

/* Games */
.matchup { --crest-size: 0.7rem; display: flex; align-items: center; gap: 0.25rem }
.matchup > div { margin-inline-start: 0.5rem }
.game-buttons { display: flex; align-items: center; justify-content: end; gap: 0.25rem }

/* Tonight, and a game's sheet */
.board { display: grid; grid-template-columns: minmax(0, 1fr) 20rem; align-items: start; gap: 2rem }
.board > aside { --gap: 1.5rem }
.board > .stack { --gap: 1rem }
.board input { width: 100% }
.board .alert { margin: 0 }
.game-card { display: grid; gap: 1rem }
.game-card > header { display: flex; flex-wrap: wrap; align-items: start; justify-content: space-between; gap: 0.5rem }
.game-card h2 { font-size: 1.25rem }
:is(h2, h3) > a, .player-label a, .matchup a, .ledger a, .cleared a { color: inherit; text-decoration: none }
:is(h2, h3) > a:hover, :is(.player-label, .matchup, .ledger, .cleared) a:hover { text-decoration: underline }
.player-label a, .matchup a { font-weight: 600 }
.sides { display: grid; grid-template-columns: repeat(auto-fit, minmax(min(100%, 16rem), 1fr)); align-items: start; gap: 1.25rem }
.sides:empty, .flags:empty { display: none }
.side-heading { display: flex; align-items: center; gap: 0.75rem }
.side-heading h3 { font-size: 1.05rem }
.tally { display: flex; align-items: center; gap: 0.3rem; font-size: 0.9rem; font-weight: 600 }
.flags { display: grid; gap: 0.5rem; margin: 0.75rem 0 0; padding: 0; list-style: none }
.flags > li { --tone: light-dark(#b3261e, #ff9d94); margin: 0; border-radius: var(--radius); background: color-mix(in srgb, var(--tone) 9%, transparent) }
.flags > .may-play { --tone: light-dark(#875400, #f2c265) }
.flags a { display: flex; align-items: center; gap: 0.75rem; padding: 0.6rem 0.75rem; color: inherit; line-height: 1.35; text-decoration: none }
.flags .reason { color: var(--tone); font-size: 0.9rem; font-weight: 600 }
.flags small { color: var(--muted-foreground) }
.flags .note { --gap: 0.5rem; padding: 0 0.75rem 0.6rem }
.note .badge { background: var(--tone); color: var(--background); font-weight: 600; print-color-adjust: exact }
.note button:not(:hover) { background: var(--background) }
.sides h4 { margin-block: 1.25rem 0.5rem; color: var(--muted-foreground); font: 600 0.85rem var(--font-sans) }
.cleared { columns: 12rem; margin: 0; padding: 0; list-style: none }
.cleared > li { display: flex; gap: 0.75rem; margin: 0; padding-block: 0.25rem; break-inside: avoid }
.cleared span { flex: none; width: 1.5rem; color: var(--muted-foreground); font-variant-numeric: tabular-nums; text-align: end }
.open-cases h2 { margin-bottom: 0.5rem; font-size: 1.1rem }
.open-cases ul { --crest-size: 0.8rem; display: grid; gap: 0.75rem; margin: 0; padding: 0; list-style: none }
.open-cases .count { flex: none; justify-items: end; max-width: 6.5rem; margin-inline-start: auto }
.open-cases .beads { justify-content: end }

/* Players */
.jersey { display: inline-grid; flex: none; place-items: center; width: 2.4em; height: 2.4em; border-radius: 0.5em; color: white; font-size: var(--crest-size, 0.9rem); font-weight: 700; font-variant-numeric: tabular-nums; print-color-adjust: exact }
.player-label { display: flex; align-items: center; gap: 0.75rem; min-width: 0 }
[role=option] .player-label { padding-block: 0.3rem }
.answer > strong { font-size: 1.35rem }

/* Cases */
.eyebrow { display: flex; flex-wrap: wrap; align-items: center; gap: 0.25rem 0.6rem; color: var(--muted-foreground); font-size: 0.9rem }
.notice { display: grid; gap: 0.15rem }
.fine-print { font-size: 0.85rem }
.stats > div > dd { display: flex; flex-wrap: wrap; align-items: center; gap: 0.25rem 0.75rem }
.beads { display: inline-flex; flex-wrap: wrap; gap: 3px; max-width: 16rem; padding-block: 0.2rem }
.bead { width: 0.8rem; height: 0.8rem; border: 1px solid var(--primary-text); border-radius: 50%; background: color-mix(in srgb, var(--primary-text) 10%, transparent); print-color-adjust: exact }
.bead.filled { background: var(--primary-text) }
.ledger, .history { display: grid; gap: 0; margin: 0; padding: 0; list-style: none }
.ledger > li { display: flex; align-items: center; gap: 0.75rem; margin: 0; padding-block: 0.55rem }
.ledger > li + li { border-top: 1px solid var(--border) }
.ledger .mark { display: grid; flex: none; place-items: center; width: 1.75rem; height: 1.75rem; border: 1.5px dashed var(--input); border-radius: 50%; color: var(--muted-foreground); font-size: 0.8rem }
.ledger .counted .mark { border: 0; background: var(--primary); color: var(--primary-foreground); font-weight: 700 }
.ledger .two-lines { flex: 1 }
.ledger .verdict { max-width: 35%; color: var(--muted-foreground); font-size: 0.85rem; text-align: end }
.ledger .counted .verdict { color: var(--primary-text); font-weight: 600 }
.history > li { position: relative; display: grid; margin: 0 0 0 0.3rem; padding: 0 0 1.1rem 1.25rem; border-inline-start: 2px solid var(--border) }
.history > li:last-child { border-color: transparent }
.history > li::before { content: ""; position: absolute; inset: 0.3rem auto auto calc(-0.35rem - 1px); width: 0.7rem; height: 0.7rem; border-radius: 50%; background: var(--primary-text) }
.history blockquote { margin: 0.5rem 0 0; padding: 0.6rem 0.8rem; border: 0; border-radius: var(--radius); background: var(--muted); color: inherit; white-space: pre-wrap; overflow-wrap: anywhere }

/* The log */
.log > li { justify-content: space-between }
.log p { flex: 1 1 20rem }

@media (max-width: 72rem) {
  .board { grid-template-columns: minmax(0, 1fr) }
}

@media print {
  .not-on-paper { display: none }
}

@media (max-width: 48rem) {
  .doorway { grid-template: auto 1fr / 1fr }
  .doorway > main { align-self: start }
  h1 { font-size: 1.65rem }
  .matchup .crest { display: none }
  .matchup > div { margin: 0 }
  .stats { grid-template-columns: repeat(3, 1fr) }
  .stats > div > dd { font-size: 1.25rem }
  .suspended > header { flex-wrap: wrap }
  .suspended > header > .two-lines { flex-basis: 70% }
}
