import ./samples { generated_panel }

test "a set reads back as it was" (
  left: [(u8, u8, u8)],
  right: [(u8, u8, u8)],
  asked: List<Measure>,
) {
  pairs = [Pair { left: generated_panel(left), right: generated_panel(right), asked }, Pair.empty()]
  expect decode(encode(pairs)) == pairs
}

test "dots that touch or overhang are refused, by their place in the set" {
  dot = `{"x":400,"y":400,"radius":300}`
  expect decode(`{"pairs":[{"left":[],"right":[` + dot + "," + dot + "]}]}") fails Unreadable {
    reason: "in the right panel of pair 1, two dots would touch",
  }

  expect decode(
    `{"pairs":[{"left":[{"x":10,"y":400,"radius":300}],"right":[]}]}`
  ) fails Unreadable { reason: "in the left panel of pair 1, a dot would be off the panel" }
}

test "what isn't a set is refused" {
  text = each(
    "",
    `{}`,
    `{"pairs":[],"notes":"a save would lose these"}`,
    `{"pairs":[{"left":[{"x":400,"y":400,"radius":0}],"right":[]}]}`,
    `{"pairs":[{"left":[{"x":99999999999,"y":400,"radius":300}],"right":[]}]}`,
  )
  expect decode(text) fails Unreadable { .. }
}
