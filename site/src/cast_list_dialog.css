textarea { min-height: 9rem; max-height: 45dvh }
.skipped { max-height: 45dvh; margin: 0; overflow: auto; overflow-wrap: anywhere }
