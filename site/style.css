@import "stet/look";

/* Wampum is purple and white, and so is the book. */
@palette { color: #5b2a86 }

:root {
  --radius: 10px;
  --font-heading: "Iowan Old Style", "Palatino Linotype", Palatino, Georgia, "Liberation Serif", serif;
  --deep-purple: #2e1448;
}

h1 { font-size: 2rem }

/* Signing in */
.doorway { display: grid; grid-template-columns: 1fr 1fr; min-height: 100dvh }
.doorway > aside { display: grid; align-content: center; gap: 1rem; padding: clamp(1.5rem, 6vw, 5rem); background: var(--deep-purple); color: #e9def5 }
.doorway .brand { display: flex; align-items: center; gap: 0.5rem; color: inherit; font-weight: 600 }
.doorway .motto { color: white; font: 700 clamp(1.75rem, 4vw, 3.25rem) / 1.1 var(--font-heading) }
.doorway > main { place-self: center; width: min(100%, 28rem); padding: 1.5rem }
.doorway h1 { font-size: 1.5rem }
.sign-in { width: 100%; max-width: 25rem; margin-inline: auto }
.signed-out { visibility: hidden }
.sign-in-again { width: 26rem; border: 0; background: none; box-shadow: none }
.sign-in-again[open] { display: grid; gap: 1rem }
.sign-in-again > .row { order: -1 }
.sign-in-again::backdrop { background: var(--background) }
fieldset[name=code] { display: contents }

/* The frame */
.account { flex-wrap: nowrap; justify-content: space-between }
.account > a { display: flex; align-items: center; gap: 0.6rem; min-width: 0; color: inherit; line-height: 1.25; text-decoration: none }
.account small { display: block; color: var(--muted-foreground); text-transform: capitalize }

/* Forms */
.form-dialog { width: 32rem }
.form-dialog > h2 { margin-bottom: 1rem; font-size: 1.35rem }
.short-form { max-width: 28rem }
.choices { display: grid; grid-template-columns: repeat(auto-fill, minmax(12rem, 1fr)); gap: 0.5rem }
.pair { display: grid; grid-template-columns: repeat(auto-fit, minmax(10rem, 1fr)); gap: 1rem }
.two-lines { display: grid }

/* Clubs */
.tiles { display: grid; grid-template-columns: repeat(auto-fill, minmax(min(100%, 19rem), 1fr)); gap: 1rem; padding: 0; list-style: none }
.crest { display: inline-grid; flex: none; place-items: center; width: 2.5em; height: 2.75em; border-radius: 0.3em 0.3em 50% 50%; color: white; font-size: var(--crest-size, 0.9rem); font-weight: 700; print-color-adjust: exact }

/* Games */
.matchup { --crest-size: 0.7rem; display: flex; align-items: center; gap: 0.25rem }
.matchup > div { margin-inline-start: 0.5rem }
.game-buttons { display: flex; align-items: center; justify-content: end; gap: 0.25rem }

/* The log */
.log > li { justify-content: space-between }
.log p { flex: 1 1 20rem }

@media (max-width: 48rem) {
  .doorway { grid-template: auto 1fr / 1fr }
  .doorway > main { align-self: start }
}
