// The rules about substitutes go by a color's name, so these set the names against the shades.

// Returns the shade's angle on the color wheel, or none if it's nearly white.
fn hue_of(flower: Flower) -> Int? {
  [red, green, blue] =
    [16, 8, 0].map(shift => Int(u8.wrap(flower.shade >> shift))) else panic("three")
  (high, low) = (max(red, max(green, blue)), min(red, min(green, blue)))
  if low > 200 { return none }
  if high == red { return (60 * (green - blue) / (high - low)).floor_mod(360) }
  if high == green { return 120 + 60 * (blue - red) / (high - low) }
  240 + 60 * (red - green) / (high - low)
}

table color_named(hue: Int) -> Color {
  15..=39   => :orange
  40..=69   => :yellow
  70..=169  => :green
  170..=249 => :blue
  250..=319 => :purple
  320..=342 => :pink
  else      => :red
}

test "each flower is drawn in the color that it's said to have" {
  flower = each(Flower.all)
  expect flower.color == if hue_of(flower) is some(hue) { color_named(hue) } else { :white }
}
