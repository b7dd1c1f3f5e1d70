.preview { display: grid; gap: 0.4rem }
.preview > * { margin: 0 }
.preview ul { max-height: 13rem; overflow-y: auto }
.preview li > div { min-width: 0; overflow-wrap: anywhere }
.preview li > span { white-space: nowrap }
