.appendix { max-width: 80rem; margin: 2.5rem auto 1.5rem }
.notes {
  display: grid;
  grid-template-columns: repeat(auto-fit, minmax(17rem, 1fr));
  gap: 1.5rem 2.5rem;
  margin-bottom: 1.5rem;
}
h2 { margin: 0; font-family: var(--font-heading); font-size: 1.35rem }
p { margin: 0.4rem 0 0.6rem }
