.shelf {
  container-type: inline-size;
  overflow: hidden;
  border-radius: calc(var(--radius) * 1.5);
  background: light-dark(#f3ebe4, #4a423f);
}

.books {
  display: flex;
  justify-content: center;
  align-items: end;
  gap: 5cqw;
  height: var(--shelf-height, 75cqw);
  padding-block-end: 10.5cqw;
  background: linear-gradient(to top, light-dark(#e2d4c7, #37302d) 12cqw, #0000 0);
}

figure { position: relative; margin: 0 }

figcaption {
  position: absolute;
  inset: calc(100% + 2.5cqw) -20cqw auto;
  color: var(--foreground);
  font-size: .85rem;
  text-align: center;
}

/* The padding on the right is the thickness of the pages, which shows between the two covers. */
.book {
  position: relative;
  box-sizing: content-box;
  direction: ltr;
  filter: drop-shadow(0 .8cqw 1cqw #0000004d);
  transition: width .3s, height .3s, padding .3s, font-size .3s;
}

.back { position: absolute; inset: 2% 0 0 50%; border-radius: .5cqw; filter: brightness(.8) }

.leaves {
  position: absolute;
  inset: 3.5% .5cqw 1.5% 50%;
  background: repeating-linear-gradient(90deg, #fffdf7 0 2px, #cfc6b6 2px 3px);
}

.front {
  position: relative;
  display: grid;
  place-items: center;
  height: 100%;
  overflow: hidden;
  padding-inline: 14% 9%;
  border-radius: .3cqw .8cqw .8cqw .3cqw;
  color: #3d3128;
  font-family: var(--font-heading);
  font-style: italic;
  line-height: 1.15;
  text-align: center;
  overflow-wrap: anywhere;
  transition: background-color .3s;
}

.front.gilt { color: #ecd6a0 }

/* The spine, and the crease beside it. */
.front::before {
  content: "";
  position: absolute;
  inset: 0;
  background: linear-gradient(90deg, #0003, #fff2 2.5%, #0000 5%, #0003 6.5%, #fff2 7.5%, #0000 12%);
}

.front span { padding-block: .5em; border-block: 1px solid color-mix(in srgb, currentColor 50%, transparent) }

@media (prefers-reduced-motion: reduce) { .book, .front { transition: none } }
