/* The button is at the start, since a toast about the last save may be over the other corner. */
.unsaved { display: grid; justify-items: start; gap: .5rem }
