.history { padding: 0; list-style: none }
li { position: relative; display: flex; gap: 0.8rem; margin: 0; padding-bottom: 1.2rem; break-inside: avoid }
li > div { min-width: 0; overflow-wrap: anywhere }
li p { margin: 0 }

/* The line that joins one entry's number to the next. */
li:not(:last-child)::before { content: ""; position: absolute; inset: 1.9rem auto 0.2rem 0.85rem; border-left: 1px solid var(--border) }

.entry-number {
  display: grid;
  place-items: center;
  flex: none;
  width: 1.75rem;
  height: 1.75rem;
  border-radius: 50%;
  font-size: 0.8rem;
  font-weight: 600;
  background: var(--secondary);
  print-color-adjust: exact;
}
.decision .entry-number { color: var(--background); background: var(--foreground) }
.unsigned .entry-number { color: var(--background); background: var(--held) }
.share-change { margin-top: 0.4rem }
.since { color: var(--held) }
blockquote { margin: 0.4rem 0 0; padding-inline-start: 0.7rem; border-inline-start: 2px solid var(--input); font-style: italic; color: var(--foreground) }
