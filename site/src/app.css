.unreadable { display: flex; flex-wrap: wrap; align-items: center; gap: 8px; padding-inline: var(--gutter); border-radius: 0 }
.unreadable p { flex: 1 1 24rem; margin: 0 }
