@import "stet/look";

/* The build works out the page's colors from this one, which is a stage curtain's. */
@palette { color: #8f2160; gray: warm }

:root {
  --font-heading: "Iowan Old Style", Palatino, Georgia, "Liberation Serif", serif;
}

h1 { font-size: 2rem }
h2 { font-size: 1.3rem }
.brand { font-family: var(--font-heading); font-size: 1.15rem }

/* Signing in */
.lobby { max-width: 26rem; margin: 10vh auto 0; padding: 1rem; --gap: 1.5rem }
.lobby .brand { display: flex; align-items: center; gap: 0.6rem; font-size: 1.9rem; font-weight: 700; color: var(--primary-text); text-decoration: none }
.sign-in { width: 100%; max-width: 24rem; margin-inline: auto }
.sign-in h1 { font-size: 1.4rem }
.signed-out { visibility: hidden }
.sign-in-again { width: 26rem; border: 0; background: none; box-shadow: none }
.sign-in-again[open] { display: grid; gap: 1rem }
.sign-in-again > .row { order: -1 }
.sign-in-again::backdrop { background: var(--background) }
fieldset[name=code] { display: contents }

/* Parts that several screens use */
.person { display: inline-flex; align-items: center; gap: 0.5rem }
.pair { display: grid; grid-template-columns: 1fr 1fr; gap: 0.75rem }
.pair input { width: 100%; min-width: 0 }
.picker { display: grid; gap: 0.375rem }
.note { margin: 0; white-space: pre-line; overflow-wrap: anywhere; font-weight: 400 }
.note:empty { display: none }
