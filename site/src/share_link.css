.share-link { display: flex; gap: .5rem }
.share-link input { flex: 1; width: 0; color: var(--muted-foreground); text-overflow: ellipsis }
