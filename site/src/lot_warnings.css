.warning-box {
  display: flex;
  gap: 0.6rem;
  padding: 0.6rem 0.8rem;
  border: 1px solid color-mix(in oklab, var(--amber) 55%, transparent);
  border-radius: 10px;
  background: color-mix(in oklab, var(--amber) 10%, transparent);
  overflow-wrap: anywhere;
}
.warning-box > :global(svg) { flex: none; margin-top: 0.2em; color: var(--amber) }
.lot-warning { margin: 0; font-weight: 600; color: var(--foreground) }
ul { margin: 0.2rem 0 0; padding: 0; list-style: none }
li { margin: 0 }
