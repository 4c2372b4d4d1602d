@import "stet/look";

@palette { color: #1d4f91; gray: warm }

:root { --radius: 0.625rem }

/* The stripes of a corner store's awning. */
body::before {
  content: "";
  display: block;
  position: fixed;
  inset: 0 0 auto;
  z-index: 100;
  height: 4px;
  background: repeating-linear-gradient(90deg, #1d4f91 0 2rem, #f2b134 0 4rem);
}

.signed-out { visibility: hidden }
.form-card { max-width: 34rem }
