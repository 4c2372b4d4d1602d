@import "stet/look";

@palette { color: #1d4f91; gray: warm }

:root { --radius: 0.625rem }

/* The stripes of a corner store's awning. */
body::before {
  content: "";
  display: block;
  position: fixed;
  inset: 0 0 auto;
  z-index: 100;
  height: 4px;
  background: repeating-linear-gradient(90deg, #1d4f91 0 2rem, #f2b134 0 4rem);
}

.signed-out { visibility: hidden }
.form-card { max-width: 34rem }
.reading-width { --gap: 1.25rem; width: 100%; max-width: 44rem; margin-inline: auto }

/* A rating sets a tone, which whatever shows it can use. */
:root { --tone: var(--muted-foreground); --tone-soft: var(--muted); --on-tone: light-dark(#fff, #14130f) }
.fine { --tone: light-dark(#1a7345, #6fd39b); --tone-soft: light-dark(#e2f4e9, #15301f) }
.poor { --tone: light-dark(#b92d22, #ff9488); --tone-soft: light-dark(#fde8e5, #421b17) }

.area-tile {
  display: inline-grid;
  flex: none;
  place-items: center;
  width: 2.75rem;
  height: 2.75rem;
  border-radius: var(--radius);
  font-size: 1.25rem;
  color: var(--tone);
  background: var(--tone-soft);
}
