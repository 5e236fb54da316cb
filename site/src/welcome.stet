// What a visitor sees beside the sign-in form.
import ../../share/orders { Binding }
import ../../share/products { AlbumSize, Cover, CoverColor, Inches, Listed }
import ./book { DrawnBook, Shelf }

pub view Welcome(title: Str, lead: Str, cover_title: Str, children: view()) {
  <main class="welcome">
    <div class="stack">
      <h1>{title}</h1>
      <p class="muted lead">{lead}</p>
      <Shelf
        books={[sample(12, :wine), sample(8, :oat), sample(6, :sage)]}
        title={cover_title}
        pages={40}
      />
    </div>
    <div>children()</div>
  </main>
}

fn sample(side: Inches, color: CoverColor) -> DrawnBook {
  size = AlbumSize {
    name: "An album",
    width: side,
    height: side,
    page_price: 1,
    copy_page_price: 0,
  }

  cover = Cover { name: "linen", color, price: 0 }
  DrawnBook {
    binding: Binding { size: Listed { id: "", item: size }, cover: Listed { id: "", item: cover } },
  }
}
