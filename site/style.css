@import "stet/look";

@palette { color: #3f7a34; gray: warm }

:root {
  --radius: 0.75rem;
  --font-size: 1rem;
  --font-heading: "Iowan Old Style", "Palatino Linotype", Palatino, Georgia, serif;
  --background: light-dark(#fcfaf3, #161511);
  --leaf-wash: light-dark(#edf4e2, #1e2a19);
  --straw-wash: light-dark(#fbf0d5, #2e2615);
}

h2 { font-family: var(--font-heading); font-size: 1.25rem }
.flow section { border-color: var(--border) }
.list > li { align-items: center }
.short-form { max-width: 34rem }

@media (min-width: 60rem) {
  .columns { display: grid; grid-template-columns: minmax(0, 1fr) var(--side-width, 23rem) }
}

.gate { display: grid; align-content: center; gap: 1.25rem; max-width: 26rem; min-height: 100dvh; margin-inline: auto; padding: 2rem 1rem }
.gate hgroup { text-align: center; text-wrap: balance }
.gate h1 { font-size: 1.35rem }
.produce-row { font-size: 2.25rem; letter-spacing: 0.2em }
.garden-name { color: var(--primary-text); font: 700 1.9rem var(--font-heading) }

.sign-in { width: 100%; max-width: 24rem; margin-inline: auto }
.signed-out { visibility: hidden }
.sign-in-again { width: 26rem; border: 0; background: none; box-shadow: none }
.sign-in-again[open] { display: grid; gap: 1rem }
.sign-in-again > .row { order: -1 }
.sign-in-again::backdrop { background: var(--background) }
fieldset[name=code] { display: contents }

.crop-picture { display: inline-grid; flex: none; place-items: center; width: 2.75rem; height: 2.75rem; border-radius: 50%; background: var(--leaf-wash); font-size: 1.5rem; line-height: 1 }

/* A grid of small cards, each with a picture, a name and a detail. */
.tiles { display: grid; grid-template-columns: repeat(auto-fill, minmax(min(var(--tile-width, 16rem), 100%), 1fr)); gap: 0.6rem; margin: 0; padding: 0; list-style: none }
.tiles:empty { display: none }
.tiles > li { display: flex; align-items: center; gap: 0.6rem; margin: 0; padding: 0.6rem 0.75rem; border: 1px solid var(--border); border-radius: var(--radius); background: var(--card) }
.tiles > li > div { display: grid; flex: 1; min-width: 0; overflow-wrap: anywhere }
.tiles small { color: var(--muted-foreground) }

.banner { display: flex; flex-wrap: wrap; align-items: center; gap: 1.25rem 2rem; padding: clamp(1.1rem, 3vw, 2rem); border-radius: calc(var(--radius) * 1.5); background: var(--leaf-wash) }
.banner hgroup { flex: 1 1 18rem; min-width: 0; overflow-wrap: anywhere }
.banner .eyebrow { color: var(--primary-text); font-size: 0.8rem; font-weight: 700; letter-spacing: 0.06em; text-transform: uppercase }
.rank { flex: none; min-width: 1.5rem; color: var(--primary-text); font: 700 1.25rem var(--font-heading); text-align: center }
.member-name.me { font-weight: 700 }

/* A name may be one word of 100 letters, and a table's column is as wide as its longest cell. */
main p { overflow-wrap: anywhere }
table .member-name { display: block; width: max-content; max-width: min(14rem, 35vw); white-space: normal; overflow-wrap: anywhere }

/* Here the menu is a bar at the foot, so messages go above it. */
@media (max-width: 48rem) {
  .toasts { --toasts-inset: auto 1rem 4.5rem auto }
  #notices { bottom: 4.5rem }
}
