.unsaved { display: flex; flex-wrap: wrap; align-items: center; gap: .5rem 1rem }
.unsaved > p { flex: 1 1 8rem }
