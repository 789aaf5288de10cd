@import "stet/look";

@palette { color: #c4301c; gray: warm; buttons: ink }

/* The page is ink on paper. The one accent is kept for the request and for what it runs into. */
:root {
  --paper: light-dark(#fbf8f2, #171513);
  --ink: light-dark(#1d1a17, #eee9e0);
  --soft-ink: light-dark(#68615a, #a9a196);
  --rule: light-dark(#ddd6ca, #38342f);
  --red: light-dark(#c4301c, #ff7a5e);
  --wash: color-mix(in srgb, var(--red) 6%, transparent);

  --background: var(--paper);
  --foreground: var(--ink);
  --border: var(--rule);
  --radius: 2px;
  --font-size: 15px;
  --font-sans: "Libre Franklin", "Helvetica Neue", Helvetica, Arial, sans-serif;
  --font-serif: "Iowan Old Style", Charter, Georgia, "Times New Roman", serif;
  --font-heading: var(--font-serif);
}

body { background: var(--paper) }

/* These take the focus only so that a screen reader and the Tab key go on from there. */
[tabindex="-1"]:focus { outline: none }

.sheet {
  max-width: 80rem;
  margin-inline: auto;
  padding: 1.5rem clamp(1rem, 3.5vw, 3rem) 4rem;
}

.sheet > .alert { position: sticky; top: 0; z-index: 1; margin-bottom: 1rem }

.desk { display: grid; grid-template-columns: minmax(0, 1fr); gap: 1.5rem; align-items: start }

@media (min-width: 58rem) {
  .desk { grid-template: auto 1fr / 23.5rem minmax(0, 1fr); gap: 0.75rem 3rem }
  .desk > figure { position: sticky; top: 1rem; grid-area: 1 / 2 / 3 }
}

.kicker {
  margin: 0;
  font: 700 0.7rem / 1.4 var(--font-sans);
  letter-spacing: 0.1em;
  text-transform: uppercase;
}

.section-head {
  display: flex;
  align-items: center;
  justify-content: space-between;
  gap: 0.2rem 1rem;
  min-height: 2.4rem;
  border-top: 2px solid var(--ink);
}

.hint { margin: 0; color: var(--soft-ink); font-size: 0.8rem }
.unbroken { white-space: nowrap }
.prose { margin: 0; font: 1.05rem / 1.45 var(--font-serif); overflow-wrap: anywhere }

button.link {
  color: var(--soft-ink);
  font-size: 0.8rem;
  text-decoration: underline;
  text-underline-offset: 0.2em;
}

/* A long name, or a long list of clashes, would push a message's buttons off the screen. */
.toast > :not(button) { max-height: 40dvh; overflow-y: auto; overflow-wrap: anywhere }
