// The page with the shopping list.
import extra/term_ui as ui
import extra/tui { Style }
import /src/flowers { Flower }
import /src/project { Project }
import /src/shopping { Item }
import /src/substitutes { Substitute }
import ./common

// The list's first row is the total, and the flowers follow.
pub data BuyPage { row: Size = 0 }

// Room for a row with over 100 kg at the highest price, and for the scroll bar.
const panel_columns = 42

pub fn BuyPage.show(edit self, edit project: Project) {
  selected = project.items.get(@row - 1)?.flower
  common.beside(
    min_panel_columns: panel_columns,
    draw: (edit frame, viewport) => common.draw_carpet(edit frame, viewport, project, point => {
      color = common.color_at(project.carpet.value, point)
      is_selected = selected is none or project.carpet.value.flower_under(point) == selected
      if is_selected { color } else { common.faded(color) }
    }),
    panel: _ => {
      common.heading("Flowers to buy")
      @row = ui.list("items", project.items.size + 1, @row, row => {
        if row == 0 { return total_row(project.items) }
        item = project.items[row - 1]
        item_row(item)
        is_sold_out = project.design.sold_out.has(item.flower)
        if is_sold_out { sold_out_row() }
        if offer_for(project, item.flower) is some(offer) {
          offer_row(offer)
        } else if is_sold_out {
          ui.label("   ↳ no substitute")
        }
      })
    },
  )

  if offer_for(project, selected) is some(offer) and ui.is_pressed(:enter) {
    project.change((edit design) => design.replace_flower(offer.from, offer.to))
    @row =
      1 + (project.items.find_where(item => item.flower == offer.to) else panic("it's now used"))
  }

  if selected is some(flower) and ui.is_pressed(:char('s')) {
    project.change((edit design) => design.toggle_sold_out(flower))
  }

  ui.label("Weights are estimates. Prices can be changed on the Fill page.")
  common.key_row([("↑↓", "flower"), ("Enter", "use the substitute"), ("s", "sold out/in stock")])
}

fn columns(title: Str, grams: Int, rupees: Int) -> Text {
  "{title.pad_end(15)} {common.weight(grams).pad_start(10)} {common.money(rupees).pad_start(11)}"
}

fn total_row(items: [Item]) {
  ui.label("   " + columns("Total", items.sum(item => item.grams), shopping.total_rupees(items)))
}

fn item_row(item: Item) {
  common.flower_row("", item.flower, columns(item.flower.title, item.grams, item.rupees))
}

// This has a line of its own, since the largest numbers fill the lines above and below it.
fn sold_out_row() {
  ui.label("   sold out", style: Style { color: :red, bold: true })
}

fn offer_for(project: Project, flower: Flower?) -> Substitute? {
  project.offers.first_where(offer => offer.from == flower)
}

fn offer_row(offer: Substitute) {
  (verb, style) = if offer.saving > 0 {
    ("saves", Style { color: :green })
  } else {
    ("adds", Style { color: :yellow })
  }

  ui.label("   ↳ {offer.to.title} {verb} {common.money(offer.saving.abs())}", style: style)
}
