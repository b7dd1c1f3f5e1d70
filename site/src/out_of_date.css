/* It stays in view however far the screen is scrolled. */
.out-of-date {
  position: sticky;
  top: 0;
  z-index: 50;
  display: flex;
  justify-content: center;
  align-items: center;
  gap: 0.75rem;
  padding: 0.75rem 1rem;
  font-size: 1.1rem;
  color: var(--background);
  background: var(--foreground);
  print-color-adjust: exact;
}
.out-of-date > :global(svg) { flex: none; width: 1.5rem; height: 1.5rem }
p { max-width: none; margin: 0; color: inherit }
