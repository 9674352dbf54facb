// The lie of the village, and where each person works. village.txt is the map.
import ./people { Person }

pub data Spot { x: Int, y: Int }

pub table Direction | dx: Int | dy: Int {
  north             | 0       | -1
  south             | 0       | 1
  west              | -1      | 0
  east              | 1       | 0
}

pub table Terrain | is_open: Bool {
  grass           | true
  road            | true
  crossing        | true
  crop            | true
  furrow          | true
  water           | false
  greenery        | false
  fence           | false
  roof            | false
  wall            | false
  ornament        | false
}

const drawing: Str = embed "village.txt"

pub const rows: List<List<Char>> = drawing.lines().map(row => row.char_list())
pub const width = rows[0].size
pub const height = rows.size

pub const pig_spot = Spot { x: 36, y: 11 }

// The advocate sleeps beside the client, and starts each day there.
pub const lodging = Spot { x: 36, y: 9 }

// A space in village.txt is grass, so this stands for the bare wall around a building's name. It's
// drawn as a space, in the wall's colors.
pub const blank_wall = '▒'

pub table terrain_of(glyph: Char) -> Terrain {
  ' ' or '\''                            => :grass
  '░'                                    => :road
  '═' or '∘'                             => :crossing
  ','                                    => :crop
  '"'                                    => :furrow
  '≈'                                    => :water
  '♣' or '#'                             => :greenery
  '┌' or '┐' or '└' or '┘' or '─' or '│' => :fence
  '█' or '▄'                             => :roof
  '▌' or '▐' or village.blank_wall or 'a'..='z' => :wall
  else                                   => :ornament
}

pub fn Spot.is_open(self) -> Bool {
  0 <= @y < height and 0 <= @x < width and terrain_of(rows[@y][@x]).is_open
}

pub fn Spot.toward(self, direction: Direction) -> Spot {
  Spot { x: @x + direction.dx, y: @y + direction.dy }
}

pub fn Spot.is_beside(self, other: Spot) -> Bool {
  (@x - other.x).abs() <= 1 and (@y - other.y).abs() <= 1
}

// What the claims mean by "beside".
pub spec fn is_within_reach(here: Spot, there: Spot) -> Bool {
  -1 <= here.x - there.x <= 1 and -1 <= here.y - there.y <= 1
}

pub spec fn is_in_sight(here: Spot, there: Spot) -> Bool {
  opaque

  (dx, dy) = (here.x - there.x, here.y - there.y)
  dx * dx + 4 * dy * dy <= 14 * 14
}

// A cell is about twice as tall as it is wide, so this is a circle on the screen.
pub fn Spot.can_see(self, other: Spot) -> Bool {
  claim result == is_in_sight(self, other)

  (@x - other.x).pow(2) + (2 * (@y - other.y)).pow(2) <= 14.pow(2)
}

pub type Shift = morning | afternoon

pub data Post { spot: Spot, place: Text, work: Text }

fn at(x: Int, y: Int, place: Str, work: Str) -> Post { Post { spot: Spot { x, y }, place, work } }

pub table post(person: Person, shift: Shift) -> Post {
  :odo      | :morning   => at(10, 3, "abbey", "counting barrels, and getting a different answer")
  :odo      | :afternoon => at(25, 7, "barn", "weighing the tithe with one thumb on the scale")
  :bede     | :morning   => at(28, 3, "garden", "hoeing the place where the garden was")
  :bede     | :afternoon => at(70, 11, "orchard", "grafting an apple tree and muttering")
  :agnes    | :morning   => at(12, 6, "alehouse", "introducing the ale to some water")
  :agnes    | :afternoon => at(62, 4, "mill", "watching very closely as her malt is ground")
  :cuthbert | :morning   => at(21, 12, "forge", "hitting something until it is a hinge")
  :cuthbert | :afternoon => at(14, 15, "field", "straightening a plough that met a rock")
  :edith    | :morning   => at(46, 14, "pond", "being herded by eleven geese")
  :edith    | :afternoon => at(40, 4, "church", "getting a goose out of the font")
  :gilbert  | :morning   => at(60, 4, "mill", "taking his tenth, and then a tenth of the rest")
  :gilbert  | :afternoon => at(58, 7, "bridge", "poking the millrace with a pole")
  :hawise   | :morning   => at(7, 12, "bakehouse", "punching dough as if it owed her money")
  :hawise   | :afternoon => at(4, 7, "alehouse", "selling this morning's loaves as this afternoon's")
  :joan     | :morning   => at(52, 15, "ford", "beating the abbot's shirt with some feeling")
  :joan     | :afternoon => at(33, 5, "garden", "spreading sheets on the hedge")
  :maud     | :morning   => at(73, 14, "orchard", "telling the bees the news")
  :maud     | :afternoon => at(47, 3, "church", "delivering candles, followed by a few bees")
  :ralph    | :morning   => at(72, 4, "sheepfold", "counting sheep, and fighting to stay awake")
  :ralph    | :afternoon => at(59, 15, "ford", "washing a ewe against her wishes")
  :thurstan | :morning   => at(7, 15, "field", "following an ox, as his father did")
  :thurstan | :afternoon => at(26, 10, "forge", "waiting for a smith who is out looking for him")
  :wat      | :morning   => at(52, 1, "weir", "emptying eel traps, mostly into his boots")
  :wat      | :afternoon => at(50, 12, "pond", "lying in wait for one particular eel")
}

pub fn worker_at(spot: Spot, shift: Shift) -> Person? {
  Person.all.first_where(person => post(person, shift).spot == spot)
}

pub fn whereabouts(person: Person) -> Text {
  "the {post(person, :morning).place} in the morning, "
    + "or the {post(person, :afternoon).place} after noon"
}
