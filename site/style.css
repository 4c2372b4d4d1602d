@import "stet/look";

@palette { color: #1d4f91; gray: warm }

:root { --radius: 0.625rem }

/* The stripes of a corner store's awning. */
body::before {
  content: "";
  display: block;
  position: fixed;
  inset: 0 0 auto;
  z-index: 100;
  height: 4px;
  background: repeating-linear-gradient(90deg, #1d4f91 0 2rem, #f2b134 0 4rem);
}

.signed-out { visibility: hidden }
.form-card { max-width: 34rem }
.reading-width { --gap: 1.25rem; width: 100%; max-width: 44rem; margin-inline: auto }

/* A rating or a verdict sets a tone, which whatever shows it can use. */
:root { --tone: var(--muted-foreground); --tone-soft: var(--muted); --on-tone: light-dark(#fff, #14130f) }
.fine, .fixed { --tone: light-dark(#1a7345, #6fd39b); --tone-soft: light-dark(#e2f4e9, #15301f) }
.kept_up { --tone: light-dark(#4d5d72, #aebbcc); --tone-soft: light-dark(#eff2f6, #242930) }
.inherited { --tone: light-dark(#8a5a00, #f0c060); --tone-soft: light-dark(#fdf1d4, #392b0d) }
.poor, .let_slip { --tone: light-dark(#b92d22, #ff9488); --tone-soft: light-dark(#fde8e5, #421b17) }

.icon-box {
  display: inline-grid;
  flex: none;
  place-items: center;
  width: 2.75rem;
  height: 2.75rem;
  border-radius: var(--radius);
  font-size: 1.25rem;
  color: var(--tone);
  background: var(--tone-soft);
}

.toned { color: var(--tone) }
.verdict { color: var(--tone); background: var(--tone-soft); font-weight: 600 }

/* These cards space their own contents. */
.card.stack > :not(dialog) { margin-block: 0 }
main.flow > :is(ul, article) { margin-bottom: 1rem }

/* These may hold a name that's wider than a phone. */
h1, h3, p { overflow-wrap: anywhere }

/* Something that a person wrote. */
.quote { padding-inline-start: 0.75rem; border-inline-start: 3px solid var(--border); white-space: pre-wrap; overflow-wrap: anywhere }
.with-icon { display: inline-flex; align-items: center; gap: 0.5rem; vertical-align: middle }
