@import "stet/look";

/* Navy on warm paper, with the yellow of the ribbon that families tie up during a deployment. */
@palette { color: #24466f; gray: warm }

:root {
  --font-size: 16px;
  --font-heading: "Iowan Old Style", Charter, Georgia, "Liberation Serif", serif;
  --radius: 10px;
  --background: light-dark(#faf7f1, #171614);
  --ribbon: #f4c542;
  --ribbon-ink: #2b2103;
  --ribbon-wash: light-dark(#fdf3d3, #332b12);
}

h1 { font-size: 2rem }
h2 { font: 700 1.45rem / 1.25 var(--font-heading) }
h3 { font-size: 1.15rem }
main { overflow-wrap: anywhere }
.flow > section { padding-top: 1.25rem; border-top: 1px solid var(--border) }
.list > li { gap: .75rem }

.brand { display: flex; gap: .6rem; align-items: center; color: inherit; font: 700 1.25rem var(--font-heading); text-decoration: none }
.ribbon { display: grid; place-items: center; width: 2rem; height: 2rem; border-radius: 50%; background: var(--ribbon); color: var(--ribbon-ink) }

.tile { display: grid; flex: none; place-items: center; width: 2.9rem; height: 2.9rem; border-radius: var(--radius); background: var(--ribbon-wash); color: var(--primary-text) }
.tile svg { width: 1.4rem; height: 1.4rem }

.page { max-width: 56rem }
.page > form { max-width: none }
.roomy { gap: 1.5rem }
.short { max-width: 6rem }
.highlight { border-color: var(--ribbon); background: var(--ribbon-wash) }

.large { min-height: 2.75rem; padding-inline: 1.25rem }
.written { white-space: pre-line }

.summary { display: flex; gap: .9rem; align-items: center }
.summary :is(h3, p) { margin: 0 }
.summary .repeats { margin-top: .3rem }
.request > * { margin: 0 }
.request > details { padding: 0; border: 0 }
.request > footer { justify-content: start; row-gap: .75rem; padding-top: 1rem; border-top: 1px solid var(--border) }
.your-turn { border-color: var(--ribbon); box-shadow: 0 0 0 4px var(--ribbon-wash) }
.canceled h3 { text-decoration: line-through }
.directions { display: grid; grid-template-columns: max-content 1fr; gap: .3rem 1rem }
.directions dd { margin: 0 }
.thanks { margin-top: .3rem; font: italic 1.1rem var(--font-heading) }
.row-buttons { flex-wrap: nowrap; justify-content: end; white-space: nowrap }
.month-meter { display: grid; gap: .3rem }

/* A checkbox or a radio button that's drawn as a card. */
.choices { display: grid; grid-template-columns: repeat(auto-fill, minmax(14rem, 1fr)); gap: .6rem; width: 100% }
.choice { display: flex; gap: .7rem; align-items: center; padding: .5rem .8rem .5rem .6rem; border: 1px solid var(--border); border-radius: var(--radius); background: var(--card); cursor: pointer }
.choice input { margin-inline-start: auto }
.choice:has(:checked) { border-color: var(--primary); box-shadow: 0 0 0 1px var(--primary) }

@media (max-width: 34rem) {
  .choices { grid-template-columns: repeat(3, 1fr); gap: .45rem }
  .choices .choice { position: relative; flex-direction: column; gap: .35rem; padding: .7rem .3rem; font-size: .88rem; line-height: 1.2; text-align: center }
  .choices input { position: absolute; inset: .3rem .3rem auto auto; margin: 0 }
  .directions { grid-template-columns: 1fr }
}

.circle { --gap: .9rem }
.way-in { margin-top: 1rem; --gap: .6rem; align-items: start; justify-items: start }
.way-in h3 { display: flex; gap: .5rem; align-items: center }

.sign-in { width: 100%; max-width: 24rem; margin-inline: auto }
.signed-out { visibility: hidden }
.sign-in-again { width: 26rem; border: 0; background: none; box-shadow: none }
.sign-in-again[open] { display: grid; gap: 1rem }
.sign-in-again > .row { order: -1 }
.sign-in-again::backdrop { background: var(--background) }
fieldset[name=code] { display: contents }
