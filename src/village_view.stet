// The map, with the time above it and a few words below it.
import extra/term_ui as ui
import extra/tui { Color, Frame, Key, Style }
import unicode/wrapping
import ./app { App }
import ./inquiry { Inquiry }
import ./look
import ./people { Person }
import ./shared_view
import ./village { Direction, Spot, Terrain }

table keys_for(direction: Direction) -> [Key; 3] {
  :north => [:up, :char('w'), :char('k')]
  :south => [:down, :char('s'), :char('j')]
  :west  => [:left, :char('a'), :char('h')]
  :east  => [:right, :char('d'), :char('l')]
}

table style_of(terrain: Terrain) -> Style {
  :grass    => Style { color: :numbered(65) }
  :road     => Style { color: :numbered(137) }
  :crossing => Style { color: :numbered(180), background: :numbered(24) }
  :crop     => Style { color: :numbered(113) }
  :furrow   => Style { color: :numbered(136) }
  :water    => Style { color: :numbered(75), background: :numbered(24) }
  :greenery => Style { color: :numbered(34) }
  :fence    => Style { color: :numbered(137) }
  :roof     => Style { color: :numbered(130) }
  :wall     => Style { color: :numbered(52), background: :numbered(187) }
  :ornament => Style {}
}

// The caption always has this much room, so that the map keeps its size unless there's more to say.
const min_caption_rows = 3

pub fn show(edit app: App) {
  proved require app.screen is :village

  shared_view.clock(app.inquiry)
  ui.with_size((columns, rows) => ui.column(padding: (1, 0), () => {
    lines = wrap(caption(app.inquiry), columns - 2)

    // On a small terminal, a long caption mustn't crowd out the map.
    caption_rows = max(min(lines.size, rows / 3), min_caption_rows)
    map_rows = (rows - caption_rows).clamp(1, village.height)
    ui.canvas(height: :fixed(map_rows), (edit frame) => draw_map(edit frame, app.inquiry))
    if rows > map_rows + caption_rows { ui.label("") }
    ui.text(lines.join("\n"))
  }))

  if app.inquiry.neighbor() is some(person) and look.is_enter_or_space("talk") { app.greet(person) }
  if ui.is_pressed(:char('g'), help: "go to") { app.list_destinations() }
  shared_view.offer_to_take_back(edit app)
  if ui.is_pressed(:char('n'), help: "notebook") { app.open(:notebook) }
  if ui.is_pressed(:char('c'), help: "choose witnesses") { app.open(:summons) }
  if ui.is_pressed(:char('?'), help: "help") { app.open(:help) }
  for direction in Direction.all {
    for key in keys_for(direction) {
      if ui.is_pressed(key) { app.walk(direction) }
    }
  }
}

fn caption(inquiry: Inquiry) -> Text {
  if inquiry.neighbor() is some(person) {
    return "{person.full_name()} is {inquiry.post_of(person).work}."
  }

  if inquiry.spot == village.lodging {
    return "You are the @. Your client, P, is in the pound, eating part of it. "
      + "Walk with the arrow keys. People appear as letters when you come near."
  }

  seen = Person.all.filter(person => inquiry.spot.can_see(inquiry.post_of(person).spot))
  sight = if seen.is_empty() { "nobody" } else { seen.map(person => person.full_name()).join(", ") }
  leads =
    inquiry.people_to_find().map(person => "{person.called} ({inquiry.post_of(person).place})")
  "In sight: {sight}." + if leads.is_empty() { "" } else { "\nLeads: {leads.join(", ")}." }
}

fn wrap(text: Str, columns: Int) -> List<Text> {
  text.lines()
    .flat_map(line => wrapping.at_spaces(line, F64(columns), word => F64(word.char_count())))
}

fn draw_map(edit frame: Frame, inquiry: Inquiry) {
  left = first_shown(inquiry.spot.x, frame.columns, village.width)
  top = first_shown(inquiry.spot.y, frame.rows, village.height)
  for y, row in village.rows {
    for x, glyph in row {
      shown = if glyph == village.blank_wall { ' ' } else { glyph }
      frame.put(x - left, y - top, "{shown}", style_of(village.terrain_of(glyph)))
    }
  }

  // These go under the figures. A gap for someone who isn't shown would give them away.
  for spot in inquiry.footprints {
    frame.put(spot.x - left, spot.y - top, "•", Style { bold: true })
  }

  for (spot, mark, style) in figures(inquiry) {
    frame.put(spot.x - left, spot.y - top, mark, style)
  }
}

// On a small terminal, the map scrolls to keep the advocate near the middle.
fn first_shown(center: Int, room: Size, whole: Size) -> Int {
  (center - room / 2).clamp(0, max(whole - room, 0))
}

// The advocate comes last, to be drawn over anyone who comes to work on the same spot.
fn figures(inquiry: Inquiry) -> List<(Spot, Text, Style)> {
  var found: List<(Spot, Text, Style)> = [(village.pig_spot, "P", look.pink)]
  leads = inquiry.people_to_find()
  for person in inquiry.people_on_map() {
    spot = inquiry.post_of(person).spot
    has_lead = leads.has(person)
    color: Color = if has_lead { :yellow } else if person.is_monk { :magenta } else { :cyan }
    found.push((spot, person.initial, Style { color, bold: true, reverse: true }))
  }

  found + [(inquiry.spot, "@", Style { bold: true, reverse: true })]
}
