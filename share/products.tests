fn label_of(name: ProductName, color: CoverColor) -> Text {
  Cover { name, color, price: 0 }.label()
}

test "a cover's color is left out only if it's the first word of its name" {
  for name in ["Navy", "Navy silk", "NAVY silk", "navy silk", " Navy  silk", "Navy\u{a0}silk"] {
    expect label_of(ProductName.of(name) else never, :navy) == name
  }

  expect label_of("Linen", :navy) == "Linen (Navy)"
  expect label_of("Navy silk", :charcoal) == "Navy silk (Charcoal)"
  expect label_of("Deep navy", :navy) == "Deep navy (Navy)"
  expect label_of("Oatmeal linen", :oat) == "Oatmeal linen (Oat)"
}

test "a cover's label has its name and color, and differs from that of any other color" (
  name: ProductName,
  color: CoverColor,
) {
  label = label_of(name, color)
  expect label.starts_with(name) and label.lower_ascii().contains(color.label.lower_ascii())
  expect CoverColor.all.count(other => label_of(name, other) == label) == 1
}
