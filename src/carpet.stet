// A design as it will lie on the floor.
import ./design { Design }
import ./flowers { Flower }
import ./grid { Point }
import ./layers { Layer }
import ./regions { Region }

// `region_at` and `flower_at` have an item for each cell.
pub data Carpet { regions: List<Region>, region_at: List<Size?>, flower_at: List<Flower?> }

pub fn Carpet.of(design: Design) -> Carpet { Carpet.of_layers(design.layers) }

// The prover can tell from this that no other part of a design changes its carpet.
fn Carpet.of_layers(drawn: [Layer]) -> Carpet {
  layout = layers.layout_of(drawn)
  var flower_at: List<Flower?> = List.filled(grid.cell_count, none)
  for index, flower in layers.flowers_of(drawn, layout) {
    for cell in layout.regions[index].cells { flower_at[cell] = flower }
  }

  Carpet { regions: layout.regions, region_at: layout.region_at, flower_at }
}

pub fn Carpet.region_under(self, point: Point) -> read Region? {
  index = try @region_at[try point.cell()]
  @regions[index]
}

pub fn Carpet.flower_under(self, point: Point) -> Flower? { @flower_at[try point.cell()] }
