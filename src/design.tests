import ./carpet { Carpet }

test "replacing a flower changes all of its cells and no others" (layers: [Layer; 3], to: Flower) {
  var design = Design { layers: copy layers[..] }
  before = Carpet.of(design).flower_at
  from = before.filter_map(flower => flower).first() else return
  design.replace_flower(from, to)
  expect Carpet.of(design).flower_at
    == before.map(flower => if flower == from { to } else { flower })
}
