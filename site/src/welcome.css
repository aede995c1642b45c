.welcome {
  display: grid;
  grid-template-columns: repeat(auto-fit, minmax(min(20rem, 100%), 1fr));
  align-content: center;
  align-items: center;
  gap: 3rem;
  max-width: 60rem;
  min-height: 100dvh;
  margin-inline: auto;
  padding: 2rem 1.25rem;
}

.mark { width: 4rem; height: 4rem; color: var(--primary-text) }
h1 { font-size: 2.75rem; line-height: 1.1 }
p { font-size: 1.125rem }
ol { display: grid; gap: .5rem; padding-inline-start: 1.5rem; list-style: decimal }
li::marker { color: var(--primary-text); font-weight: 700 }
