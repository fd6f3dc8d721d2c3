import test_tabs { BoundingBox, css, open_tab }

with test_tabs

// Half a pixel allows for rounding.
fn is_inside(inner: BoundingBox, outer: BoundingBox) -> Bool {
  inner.x > outer.x - 0.5
    and inner.y > outer.y - 0.5
    and inner.x + inner.width < outer.x + outer.width + 0.5
    and inner.y + inner.height < outer.y + outer.height + 0.5
}

test "a count with four hats fits a small laptop window" {
  tab = open_tab("/?city=san_francisco")
  tab.resize(900, 700)
  expect not tab.overflows_horizontally(css("html"))
}

test "a count with four hats keeps them off the board on a small phone" {
  tab = open_tab("/?city=san_francisco")
  tab.resize(320, 640)
  expect is_inside(tab.bounding_box(css(".current .hat-10")), tab.bounding_box(css(".current")))
}
