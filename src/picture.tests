const black = rgb(0x000000)
const white = rgb(0xffffff)

test "a third color is shown as the nearer of the two" {
  (glyph, style) = block([black, white, black, rgb(0xeeeeee)])
  expect glyph == '▐' and style == Style { color: white.color(), background: black.color() }
}

test "the samples are symmetrical and inside the view" {
  viewport = Viewport { rows: each(1, 20, 25, 64), margin: each(0, 21) }
  count = 2 * viewport.rows
  for index in 0..count {
    expect viewport.sample(index, count) + viewport.sample(count - 1 - index, count)
      == grid.side - 1
    expect viewport.sample(index, count) >= -viewport.margin
  }
}
