@import "stet/look";

/* Fountain-pen blue on warm paper. Marigold is kept for loans. */
@palette { color: #33429b; gray: warm }

:root {
  --font-heading: "Iowan Old Style", Charter, Georgia, "Noto Serif", serif;
  --hatching: repeating-linear-gradient(135deg, transparent 0 6px, var(--border) 6px 7px);
  --marigold: light-dark(#e08a00, #f6b23c);
}

.flow section { border-top: 1px solid var(--border) }
dialog label input[role=combobox] { width: 100% }
nav .badge.waiting { margin-inline-start: auto; background: var(--marigold); color: #231500 }
.me { color: inherit; text-decoration: none; flex-wrap: nowrap }

/* A table's column of names gives way, even within a word, so that the rest stay in sight. */
td.wrap { min-width: 5rem; overflow-wrap: anywhere }

/* Anything in a subject's color, which the markup gives as --hue. */
.tinted {
  --tint: light-dark(oklch(95% 0.035 var(--hue)), oklch(30% 0.045 var(--hue)));
  --ink: light-dark(oklch(38% 0.11 var(--hue)), oklch(88% 0.08 var(--hue)));
  background: var(--tint);
  color: var(--ink);
}

/* The periods of a plan or a bundle. Each is tall enough for a thumb. */
ul.periods {
  display: grid;
  grid-template-columns: repeat(auto-fill, minmax(min(15rem, 100%), 1fr));
  gap: 0 1.5rem;
  margin: 0;
  padding: 0;
  list-style: none;
}
ul.periods li { display: flex; align-items: center; gap: 0.75rem; min-height: 2.5rem; margin: 0 }
ul.periods label { flex: 1; padding-block: 0.5rem }

/* Signing in */
.welcome {
  display: grid;
  grid-template-columns: repeat(auto-fit, minmax(min(20rem, 100%), 1fr));
  gap: 2rem 4rem;
  place-content: center;
  align-items: center;
  min-height: 100dvh;
  max-width: 58rem;
  margin-inline: auto;
  padding: 1.5rem;
}
.welcome h1 { font-size: 2.6rem; line-height: 1.1 }
.welcome h1 + p { font-size: 1.15rem; color: var(--muted-foreground) }
.welcome .emblem { width: 3rem; height: 3rem; color: var(--marigold) }
.sign-in { width: 100%; max-width: 24rem; margin-inline: auto }
.signed-out { visibility: hidden }
.sign-in-again { width: 26rem; border: 0; background: none; box-shadow: none }
.sign-in-again[open] { display: grid; gap: 1rem }
.sign-in-again > .row { order: -1 }
.sign-in-again::backdrop { background: var(--background) }
