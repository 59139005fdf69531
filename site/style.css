@import "stet/look";

@palette { color: #1f6650; gray: warm }

:root {
  --font-heading: "Iowan Old Style", "Palatino Linotype", Charter, Georgia, serif;
  --font-size: 15px;
}

/* Each kind of verdict has its colors, which its banner and its leading bar share. */
.tone-recommended { --tone-ink: var(--success); --tone-soft: var(--success-soft); --tone-mark: var(--success-mark) }
.tone-luck { --tone-ink: var(--warning); --tone-soft: var(--warning-soft); --tone-mark: var(--warning-mark) }
.tone-open { --tone-ink: var(--muted-foreground); --tone-soft: var(--secondary); --tone-mark: var(--muted-foreground) }

.locked { border-radius: var(--radius); background: linear-gradient(var(--muted), var(--selected)) }

/* A withdrawn session's row is set apart from those that count. */
tr.withdrawn { --row-background: var(--muted); color: var(--muted-foreground); font-style: italic }

/* A name or a note may be one long word, such as a link. */
h1, h2, p, li, small { overflow-wrap: anywhere }

main.narrow { max-width: 36rem; margin-inline: auto }
main.narrow > form { max-width: none }
.list > li { column-gap: 0.75rem }
.field-pair { display: grid; grid-template-columns: repeat(2, minmax(0, 1fr)); gap: 1rem }

/* On a tablet, the app's name and a secretary's five links don't fit in one bar. */
@media (40rem < width < 60rem) { .brand > span { display: none } }

.welcome {
  display: grid;
  grid-template-columns: repeat(auto-fit, minmax(min(100%, 20rem), 26rem));
  place-content: center;
  align-items: center;
  gap: 2rem 5rem;
  min-height: 100dvh;
  padding: 1.5rem;
  background: linear-gradient(var(--background) 30%, var(--selected));
}
.welcome .emblem { width: 3.5rem; height: 3.5rem; color: var(--primary-text) }
.welcome h1 { font-size: clamp(2rem, 5vw, 3.25rem); line-height: 1.1 }
.welcome h1 + p { font-size: 1.125rem; color: var(--muted-foreground) }

.sign-in { width: 100%; max-width: 24rem; margin-inline: auto }
.signed-out { visibility: hidden }
.sign-in-again { width: 26rem; border: 0; background: none; box-shadow: none }
.sign-in-again[open] { display: grid; gap: 1rem }
.sign-in-again > .row { order: -1 }
.sign-in-again::backdrop { background: var(--background) }
