.columns { --column-width: 11rem; --gap: 1rem; align-items: start }
.sign-off { min-height: 0 }
textarea { max-height: 11rem }

.preview { display: grid; gap: 0.25rem; max-height: 14rem; margin: 0; padding: 0; overflow-y: auto }
.preview:empty { display: none }
.preview li { display: flex; align-items: center; justify-content: space-between; gap: 0.5rem; margin: 0 }
.preview span { min-width: 0; overflow-wrap: anywhere }
.segmented { flex: none }
