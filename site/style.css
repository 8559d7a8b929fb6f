@import "stet/look";

/* The build works out the page's colors from this one, which is a stage curtain's. */
@palette { color: #8f2160; gray: warm }

:root {
  --font-heading: "Iowan Old Style", Palatino, Georgia, "Liberation Serif", serif;
}

h1 { font-size: 2rem }
h2 { font-family: var(--font-heading); font-size: 1.35rem }
.brand { font-family: var(--font-heading); font-size: 1.15rem }

/* Signing in */
.lobby { max-width: 26rem; margin: 10vh auto 0; padding: 1rem; --gap: 1.5rem }
.lobby .brand { display: flex; align-items: center; gap: 0.6rem; font-size: 1.9rem; font-weight: 700; color: var(--primary-text); text-decoration: none }
.count-in { display: grid; grid-template-columns: repeat(8, 1fr); gap: 3px }
.sign-in { width: 100%; max-width: 24rem; margin-inline: auto }
.sign-in h1 { font-size: 1.4rem }
.signed-out { visibility: hidden }
.sign-in-again { width: 26rem; border: 0; background: none; box-shadow: none }
.sign-in-again[open] { display: grid; gap: 1rem }
.sign-in-again > .row { order: -1 }
.sign-in-again::backdrop { background: var(--background) }

/* Parts that several screens use */
.person { display: inline-flex; align-items: center; gap: 0.5rem }
.pair { display: grid; grid-template-columns: 1fr 1fr; gap: 0.75rem }
.pair :is(input, select) { width: 100%; min-width: 0 }
blockquote { padding: 0.5rem 1rem; border-inline-start: 3px solid var(--ring); color: var(--foreground) }
small.warning { color: var(--warning) }
td .avatar { scale: 0.85 }
.form-error { grid-column: 1 / -1 }
.refusal { margin: 10vh auto; padding: 1rem; text-align: center }
.refusal h1 { font-size: 1.5rem }
.picker { display: grid; gap: 0.375rem }
.note { margin: 0; white-space: pre-line; overflow-wrap: anywhere; font-weight: 400 }
.note:empty { display: none }
.missed { padding: 1rem; border-radius: var(--radius); background: var(--warning-soft); --gap: 0.5rem }
.moved { margin: 0; color: var(--primary-text); font-size: 0.875rem; font-weight: 500 }

/* A wide panel with two lists beside it. On a phone, the panel goes between them. */
.with-aside { display: grid; grid-template-columns: minmax(0, 1fr); gap: 1.5rem 2rem; align-items: start }
.with-aside > aside { --gap: 0.5rem }
.list:empty { display: none }

@media (min-width: 56rem) {
  .with-aside { grid-template: auto 1fr / minmax(0, 1fr) 21rem }
  .with-aside > :not(aside) { grid-area: 1 / 1 / 3 / 2 }
}

/* Counts. Changed ones are striped, so that they can be told apart without their color. */
.count { display: grid; place-items: center; min-width: 0; height: 2rem; padding: 0; border-radius: 4px; font-size: 0.75rem; font-variant-numeric: tabular-nums }
.phrase-number { display: grid; place-items: center; color: var(--muted-foreground); font: italic 0.9rem var(--font-heading) }
.cleared, .changed, .not-cleared { print-color-adjust: exact }
.cleared { background: light-dark(#1d7568, #3fae9b); color: light-dark(#fff, #06201c) }
.not-cleared { background: var(--secondary); color: var(--muted-foreground) }
.changed { background: repeating-linear-gradient(135deg, #f0b03c 0 4px, #fbe0a4 4px 8px); color: #3d2a00 }
.asked { box-shadow: inset 0 0 0 2px var(--primary-text) }
.legend { display: flex; flex-wrap: wrap; gap: 0.25rem 1rem; color: var(--muted-foreground); font-size: 0.8rem }
.legend > span { display: inline-flex; align-items: center; gap: 0.4rem }
.swatch { width: 0.9rem; height: 0.9rem; border-radius: 3px }
