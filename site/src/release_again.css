.release-dialog { width: 60rem }
.release-dialog form { grid-template-columns: minmax(0, 1fr) }
.release-dialog .alert { max-width: none; margin: 0 }
.held-lots { overflow-wrap: anywhere }
.prospect { display: grid; gap: 0.3rem }
.prospect p { margin: 0 }
.stays { color: var(--held) }
.release-outcome ul { margin: 0.4rem 0 0; padding: 0; list-style: none }

/* However many lots there are, the dialog's heading and its buttons stay in view. */
@media screen {
  .held-lots { max-height: max(12rem, 100dvh - 26rem) }
  .release-outcome ul { max-height: 13rem; overflow-y: auto }
}
