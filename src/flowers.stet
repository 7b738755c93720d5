// The flowers on offer.

// Two flowers have the same color if it has the same name here, whatever their exact shades.
pub type Color = yellow | orange | red | pink | purple | blue | white | green

// In rupees for a kilogram.
pub type Price = Int where 1 <= it <= 99_999

// The grams of bought flowers that cover a square meter, allowing for stalks and waste.
pub type Cover = Int where 1 <= it <= 2000

pub table Flower  | title: Str        | color: Color | shade: u32 | cover: Cover | usual_price: Price {
  yellow_marigold | "Yellow marigold" | :yellow      | 0xffd21f   | 1200         | 120
  yellow_jamanthi | "Yellow jamanthi" | :yellow      | 0xf7e967   | 1100         | 350
  orange_marigold | "Orange marigold" | :orange      | 0xff8214   | 1200         | 100
  kanakambaram    | "Kanakambaram"    | :orange      | 0xffa266   | 600          | 1200
  red_rose        | "Red rose"        | :red         | 0xd0102f   | 900          | 400
  chethi          | "Chethi"          | :red         | 0xf03726   | 1000         | 250
  cockscomb       | "Cockscomb"       | :red         | 0x9e1030   | 1300         | 160
  arali           | "Pink arali"      | :pink        | 0xff6fa5   | 800          | 300
  lotus           | "Lotus"           | :pink        | 0xffb0cb   | 700          | 600
  vadamalli       | "Vadamalli"       | :purple      | 0xa01a8c   | 1000         | 200
  aster           | "Aster"           | :purple      | 0x8552d6   | 900          | 380
  shankhupushpam  | "Shankhupushpam"  | :blue        | 0x3448d8   | 600          | 700
  jasmine         | "Jasmine"         | :white       | 0xfffef8   | 800          | 1000
  white_jamanthi  | "White jamanthi"  | :white       | 0xefebd8   | 1100         | 320
  tulsi           | "Tulsi"           | :green       | 0x4f9a3a   | 700          | 150
  fern            | "Fern leaves"     | :green       | 0x1f6e35   | 600          | 60
}

// Market prices swing from day to day around Onam, so a design keeps its own.
pub data Prices { changed: Map<Flower, Price> = Map() }

pub fn Prices.of(self, flower: Flower) -> Price { @changed.get(flower) else flower.usual_price }
