textarea { min-height: 7rem; max-height: 14rem }

.preview { margin: 0; padding: 0; list-style: none; font-size: 0.9rem }
.preview li { margin: 0; overflow: hidden; text-overflow: ellipsis; white-space: nowrap }
.preview li.muted { white-space: normal }
