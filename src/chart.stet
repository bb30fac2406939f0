// Draws the roofs from above.
import ./chain { Chain }
import ./message { Errand }
import ./night { Night }
import ./page { Page }
import ./prose
import ./roofs { Direction, NearRoof, Roof }

const cell_width = 9
const gap_width = 4

table Link | across: Str | down: Str {
  clear    | "---"       | " |"
  alley    | ") ("       | ") ("
  plank    | "==="       | "==="
  feud     | ">x<"       | ">x<"
  nothing  | ""          | ""
}

const legend: List<Text> = [
  "@ you   G goodnight   R reply   m someone else's message",
  "? needs a candle   i spare candle   / spare plank",
  "--- in earshot   ) ( alley   === plank   >x< feud",
  "Under each name is its district. North is up.",
]

pub fn draw(edit page: Page, night: Night) {
  chain = night.chain
  for row in 0..roofs.rows {
    var names = "", districts = "", signs = "", links = ""
    for column in 0..roofs.columns {
      roof = NearRoof(row * roofs.columns + column)
      names.add(cell(name(chain, roof), link(chain, roof, :east).across))
      districts.add(cell(district(chain, roof)))
      signs.add(cell(marks(night, roof)))
      links.add(cell(link(chain, roof, :south).down))
    }

    is_middle = row == roofs.rows / 2
    page.verbatim("{names}~~ {if is_middle { "HOSPITAL" } else { "" }}")
    page.verbatim("{districts}~~ {if is_middle { marks(night, roofs.hospital) } else { "" }}")
    page.verbatim("{signs}~~")
    if row + 1 < roofs.rows { page.verbatim("{links}~~") }
  }

  page.gap()
  for line in legend { page.verbatim(line) }
}

fn cell(text: Str, after: Str = "") -> Text { text.pad_end(cell_width) + after.pad_end(gap_width) }

fn name(chain: Chain, roof: NearRoof) -> Text {
  prose.capitalized(chain.city.resident(roof)?.name else "Milo")
}

fn district(chain: Chain, roof: NearRoof) -> Str {
  if chain.is_lit(roof) { "* LIT *" } else { chain.city.district(roof).label }
}

fn link(chain: Chain, roof: NearRoof, direction: Direction) -> Link {
  next = roofs.step(roof, direction) else return :nothing
  edge = roofs.edge(roof, next)
  if chain.is_open_alley(edge) { return :alley }
  if chain.planks.has(:laid(edge)) { return :plank }
  if chain.is_lit(roof) or chain.is_lit(next) { return :nothing }
  if chain.is_feuding(edge) { :feud } else { :clear }
}

fn marks(night: Night, roof: Roof) -> Text {
  var found = List<Str>()
  if night.you == roof { found.push("@") }
  for sent in night.air.messages {
    if sent.state is :flying and sent.roof() == roof { found.push_unique(mark(sent.call.errand)) }
  }

  if NearRoof.of(roof) is some(near) {
    if night.chain.needs_candle(near) and not night.chain.is_lit(near) { found.push("?") }
    if night.chain.candles.has(:spare(near)) { found.push("i") }
    if night.chain.planks.has(:spare(near)) { found.push("/") }
  }

  if found.is_empty() { "" } else { "[{found.join("")}]" }
}

table mark(errand: Errand) -> Str {
  :goodnight              => "G"
  :reply                  => "R"
  :story(_) or :answer(_) => "m"
}
