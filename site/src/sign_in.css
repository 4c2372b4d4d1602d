.welcome {
  display: grid;
  grid-template-columns: repeat(auto-fit, minmax(min(100%, 20rem), 1fr));
  place-content: center;
  align-items: center;
  gap: 2rem 4rem;
  max-width: 58rem;
  min-height: 100dvh;
  margin-inline: auto;
  padding: 1.5rem;
}

.welcome h1 { font-size: clamp(2rem, 5vw, 3rem); line-height: 1.05 }
.welcome p { font-size: 1.125rem }

.logo {
  display: grid;
  place-items: center;
  width: 3.5rem;
  height: 3.5rem;
  border-radius: 1rem;
  font-size: 1.75rem;
  color: var(--primary-foreground);
  background: var(--primary);
}

.sign-in { width: 100%; max-width: 26rem; margin-inline: auto }
.sign-in-again { width: 26rem; border: 0; background: none; box-shadow: none }
.sign-in-again[open] { display: grid; gap: 1rem }
.sign-in-again > .row { order: -1 }
.sign-in-again::backdrop { background: var(--background) }
