// These read lettering off the canvas's pixels. The font depends on the machine, so they first
// learn the letters' shapes from Thursday's sausage, and then read other days with those.
import test_tabs { BrowserTab, css, wait }
import ./helpers { chop, open_shop, spell }
import ./rules/links { links_of }
import ./scene/geometry { Point }
import ./scene/layout { Layout, tall, wide }
import ./scene/pieces { Look, Piece, in_thought, on_counter, on_pavement }

with test_tabs

const monday = "AORANHGEVAPNLLBRAVERHAMMEYREHATIRLBEDILL"
const wednesday = "RESHBADELPOTPWAERRLCELNIBBAKEMBPIGEESTIORMNTLAODDEWRNKMITEKR"
const thursday = "OCONRAALFEOUGCEKSHOETTSTGREALMDONALPEHAINLKBEYRSSWONDEFREUVP"

// Where a letter is sampled, from the middle of a link that's upright and 56 wide. No two samples
// share a row or a column, since a thin stroke could slip between those of a grid.
const samples = List.filled_by(89, i => Point(F64(i * 55 % 89) * 0.22 - 9.7, F64(i) * 0.22 - 10.2))

// The ink at each sample, from 0 to 1.
data Shape { inks: List<F64> }

// Ink differs from what's behind it by at least this much brightness, out of 255.
const least_contrast = 80.0

data Reader { tab: BrowserTab, layout: Layout, scale: F64, alphabet: List<(u8, Shape)> = [] }

fn open_reader(layout: Layout) -> Reader {
  tab = open_shop()

  // Fine pixels keep each sample close to where it's aimed.
  tab.resize(if layout.is_tall() { 400 } else { 1280 }, 900, pixel_ratio: 4.0)
  wait(400ms)
  Reader { tab, layout, scale: tab.bounding_box(css("canvas")).width / layout.width }
}

fn Reader.learn_letters(edit self) {
  @tab.click("Thursday, 0 stars")
  wait(400ms)
  for link in links_of(thursday) {
    if thursday.bytes.find(link.letter) != link.position { continue }
    shape = @shape_on(on_counter(@layout, link, thursday.size, :fresh))
      else panic("link {link.position} is blank")
    @alphabet.push((link.letter, shape))
  }

  @tab.click("Monday, 0 stars")
  wait(400ms)
}

fn Reader.brightness(self, point: Point) -> F64 {
  color = @tab.color_at(css("canvas"), point.x * @scale, point.y * @scale)
  F64(color.r + color.g + color.b) / 3.0
}

// A point on a link, which is given as if that were upright and 56 wide.
fn point_on(piece: Piece, x: F64, y: F64) -> Point {
  (cos, sin) = (piece.angle.cos() * piece.size / 56.0, piece.angle.sin() * piece.size / 56.0)
  piece.at.moved(x * cos - y * sin, x * sin + y * cos)
}

// The piece only says where to look. The result is none if nothing is written there.
fn Reader.shape_on(self, piece: Piece) -> Shape? {
  skin = @brightness(point_on(piece, 19.0, 0.0))
  @shape_from(samples.map(at => point_on(piece, at.x, at.y)), skin)
}

fn Reader.shape_from(self, points: [Point], background: F64) -> Shape? {
  contrasts = points.map(point => (@brightness(point) - background).abs())
  strongest = contrasts.max() else 0.0
  if strongest < least_contrast { return none }
  Shape { inks: contrasts.map(contrast => contrast / strongest) }
}

fn Shape.distance_to(self, other: Shape) -> F64 {
  var total = 0.0
  for i, ink in @inks { total += (ink - other.inks[i]) * (ink - other.inks[i]) }
  total
}

// In three fonts, two copies of a letter were under 6 apart, and different letters mostly over 10.
fn Shape.is_like(self, other: Shape) -> Bool { @distance_to(other) < 8.0 }

// Gives a space where nothing is written, and a question mark for what's like no letter.
fn Reader.read(self, pieces: [Piece]) -> Text {
  pieces.map(piece => @letter_on(piece)).utf8_lossy()
}

fn Reader.letter_on(self, piece: Piece) -> u8 {
  shape = @shape_on(piece) else return ' '
  (letter, nearest) =
    @alphabet.min_by(((_, known)) => shape.distance_to(known)) else panic("no letters were learned")
  if shape.is_like(nearest) { letter } else { '?' }
}

fn Reader.read_counter(self, count: Int, look_of: fn(Int) -> Look) -> Text {
  @read(
    links_of(" ".repeat(count))
      .map(link => on_counter(@layout, link, count, look_of(link.position)))
  )
}

fn Reader.read_bubble(self, length: Int) -> Text {
  blanks = links_of(" ".repeat(length))
  @read(List.filled_by(length, i => in_thought(@layout, blanks, i, :doomed)))
}

// Shows where there's ink at the left, middle and right of a letter's waist, as in "#.#" for an O.
fn Shape.waist(self) -> Text {
  var marks: List<Text> = [".", ".", "."]
  for i, at in samples {
    if at.y.abs() > 3.5 or @inks[i] < 0.5 { continue }
    if at.x < -3.5 { marks[0] = "#" }
    if 0.0 < at.x < 2.0 { marks[1] = "#" }
    if at.x > 3.5 { marks[2] = "#" }
  }

  marks.join("")
}

// How wide the writing is on a line of the bubble, which is this fraction of the way down.
fn Reader.width_of_line(self, down: F64) -> Int {
  paper = @brightness(@layout.thought.at(0.04, 0.5))
  inked = List.filled_by(380, x => x - 190).filter(x => {
    paper - @brightness(@layout.thought.at(0.5, down).moved(F64(x), 0.0)) >= least_contrast
  })

  (inked.max() else 0) - (inked.min() else 0)
}

// Otherwise every letter could be swapped for another, and still be read back as itself.
test "the shapes that are learned look like their letters" {
  set_time_limit(180s)
  var reader = open_reader(wide)
  reader.learn_letters()
  waists = Map.of(reader.alphabet, ((letter, shape)) => (letter, shape.waist()))
  expect "ILOTU".bytes.map(letter => waists.get(letter) else "")
    == [".#.", "#..", "#.#", ".#.", "#.#"]
}

test "each link bears its own letter, whether it's fresh, picked or about to fall" {
  set_time_limit(180s)
  var reader = open_reader(wide)
  reader.learn_letters()
  spell(reader.tab, "orange")
  look_of = [Look.scrap, :picked, :picked, :picked, :picked, :scrap, :picked, :picked]
  expect reader.read_counter(40, position => look_of.get(position) else :fresh) == monday
}

test "a phone shows every letter of a long sausage, and the meal in the bubble" {
  set_time_limit(180s)
  var reader = open_reader(tall)
  reader.learn_letters()
  chop(reader.tab, "orange brave")
  spell(reader.tab, "here")
  wait(400ms)
  expect reader.read_bubble(5) == "LARVA"
  reader.tab.click("Wednesday, 0 stars")
  wait(400ms)
  expect reader.read_counter(60, _ => :fresh) == wednesday
}

test "the word in the bubble is the one that's swallowed, and the rest lies on the pavement" {
  set_time_limit(180s)
  var reader = open_reader(wide)
  reader.learn_letters()
  chop(reader.tab, "orange brave")
  spell(reader.tab, "here")
  wait(400ms)
  expect reader.read_bubble(5) == "LARVA"
  reader.tab.press("enter")
  wait(1700ms)
  expect reader.read_bubble(5) == "LARVA"
  wait(1600ms)
  expect reader.read_bubble(3) == "HAM"
  wait(2s)
  scraps = [13, 23, 11, 10, 25].map(position => links_of(monday)[position])
  expect reader.read(scraps.map(link => on_pavement(wide, link, scraps, :scrap))) == "LMNPY"
}

test "before a last cut, the bubble has the first word of its meal and the sweep's, or no meal" {
  set_time_limit(240s)
  var reader = open_reader(wide)
  reader.learn_letters()
  for (day, cuts, last, word) in [
    ("monday", "hair", "bed", "LOIN"),
    ("monday", "orange van brave", "hall", "MEATBALL"),
    ("thursday", "pond", "el↓f", "SOUR"),
  ] {
    reader.tab.store(:local, "week", "\{\"today\":\"{day}\"}")
    chop(reader.tab, cuts)
    spell(reader.tab, last)
    wait(400ms)
    expect reader.read_bubble(word.size) == word
  }

  // This is the width of "Drop something, butcher."
  reader.tab.store(:local, "week", none)
  wait(400ms)
  asking = reader.width_of_line(0.5)
  chop(reader.tab, "valley bea↓d")
  spell(reader.tab, "il↓l")
  wait(400ms)
  expect reader.width_of_line(0.15) == 0 and reader.width_of_line(0.5) != asking
}

test "the bubble's heading and footer are painted, and the footer makes room for a second word" {
  set_time_limit(180s)
  reader = open_reader(wide)
  expect [0.15, 0.5, 0.85].map(down => reader.width_of_line(down) > 0) == [false, true, false]
  chop(reader.tab, "orange brave")
  spell(reader.tab, "ham")
  wait(400ms)
  (heading, footer) = (reader.width_of_line(0.15), reader.width_of_line(0.85))
  expect heading > 0 and footer > 0

  // The footer goes from "for 10 points" to "and HAM, for 16 points".
  reader.tab.press("escape")
  spell(reader.tab, "here")
  wait(400ms)
  expect reader.width_of_line(0.15) == heading and reader.width_of_line(0.85) > footer * 3 / 2
}

// The figures that are chalked this fraction of the way across the board.
fn Reader.score_at(self, across: F64) -> Shape {
  at = @layout.chalkboard.at(across, 0.47)
  @shape_on(Piece { link: links_of(" ")[0], at, size: 110.0, look: :fresh })
    else panic("a score is blank")
}

test "each side's score is chalked under its own name" {
  set_time_limit(180s)
  reader = open_reader(wide)
  (ours, theirs) = (0.26, 0.73)
  zero = reader.score_at(ours)
  chop(reader.tab, "rage")
  wait(400ms)
  ten = reader.score_at(ours)
  expect not ten.is_like(zero) and reader.score_at(theirs).is_like(zero)

  // This makes it 42 to 10.
  reader.tab.click("Undo")
  chop(reader.tab, "orange brave ham")
  wait(400ms)
  expect reader.score_at(theirs).is_like(ten) and not reader.score_at(ours).is_like(ten)
}

// A line of writing, which stays within `reach` of its middle. `size` is its font's.
data Writing { middle: Point, reach: F64, size: F64 }

table End | outward: F64 {
  left    | -1.0
  right   | 1.0
}

// How far from the middle the ink reaches at one end. It closes in by finer and finer steps.
fn Reader.extent(self, writing: Writing, end: End, paper: F64) -> F64 {
  var distance = writing.reach
  for step in [0.1, 0.02, 0.004].map(part => part * writing.size) {
    while not @has_ink_at(writing, (distance - step) * end.outward, paper) {
      distance -= step
      if distance < 0.0 { panic("nothing is written there") }
    }
  }

  distance
}

fn Reader.has_ink_at(self, writing: Writing, x: F64, paper: F64) -> Bool {
  List
    .filled_by(8, row => writing.middle.moved(x, (F64(row) - 3.5) * 0.095 * writing.size))
    .any(point => (@brightness(point) - paper).abs() >= least_contrast)
}

// The character at one end of some writing, whatever its size.
fn Reader.shape_at(self, writing: Writing, end: End) -> Shape {
  paper = @brightness(writing.middle.moved(writing.reach, 0.0))
  inset = 0.28 * writing.size
  at = writing.middle.moved((@extent(writing, end, paper) - inset) * end.outward, 0.0)
  scale = writing.size / 27.0
  @shape_from(samples.map(sample => at.moved(sample.x * scale * 0.8, sample.y * scale)), paper)
    else panic("nothing is written there")
}

// Characters as they look at one end of some writing.
data Known { character: u8, end: End, shape: Shape }

// Learns capitals from Thursday's links, and figures from the takings on Monday's chalkboard.
fn Reader.learn_order_characters(self) -> List<Known> {
  @tab.click("Thursday, 0 stars")
  wait(400ms)
  var known = "ACPT".bytes.map(character => {
    position = thursday.bytes.find(character) else panic("Thursday has these")
    writing = Writing {
      middle: wide.link_at(position, 60).moved(0.0, -0.5),
      reach: 17.0,
      size: 27.0,
    }

    Known { character, end: :left, shape: @shape_at(writing, :left) }
  })

  @tab.click("Monday, 0 stars")
  chalked = Writing { middle: wide.chalkboard.at(0.26, 0.47), reach: 40.0, size: 42.0 }
  for (words, takings) in [
    ("rage", "10"),
    ("range", "15"),
    ("orange", "21"),
    ("orange brave", "36"),
    ("orange van brave", "42"),
    ("orange van brave hair", "52"),
    ("orange van brave hammer", "63"),
  ] {
    chop(@tab, words)
    wait(400ms)
    known.push(Known { character: takings[0], end: :left, shape: @shape_at(chalked, :left) })
    known.push(Known { character: takings[1], end: :right, shape: @shape_at(chalked, :right) })
    @tab.store(:local, "week", none)
  }

  known
}

fn Reader.read_end(self, writing: Writing, end: End, known: [Known]) -> u8 {
  shape = @shape_at(writing, end)
  nearest = known.filter(it => it.end == end).min_by(it => shape.distance_to(it.shape))
    else panic("no characters were learned")
  if shape.is_like(nearest.shape) { nearest.character } else { '?' }
}

// Gives each order's initial, its length and the last figure of its price, from the left.
fn Reader.read_orders(self, known: [Known]) -> List<Text> {
  lines = [(0.19, 13.0, End.left), (0.49, 23.6, :left), (0.78, 16.5, :right)]
  List.filled_by(3, spot => {
    characters = lines.map(((down, size, end)) => {
      middle = wide.order_at(spot).at(0.5, down)
      @read_end(Writing { middle, reach: 68.0, size }, end, known)
    })

    characters.utf8_lossy()
  })
}

test "each order is painted with its own customer's name, length and price" {
  set_time_limit(360s)
  reader = open_reader(wide)
  known = reader.learn_order_characters()
  wait(400ms)

  // Aunt Rose pays 10 for 4 letters, PC Okello 15 for 5, and Chef Amara 21 for 6.
  expect reader.read_orders(known) == ["A40", "P55", "C61"]

  // Pip pays 6 for 3.
  chop(reader.tab, "orange")
  wait(3s)
  expect reader.read_orders(known) == ["A40", "P55", "P36"]
}

test "the rescues' sign is painted with how many are left" {
  set_time_limit(240s)
  reader = open_reader(wide)
  sign = Writing { middle: wide.rescues.at(0.5, 0.5), reach: 82.0, size: 17.8 }
  chalked = Writing { middle: wide.chalkboard.at(0.26, 0.47), reach: 40.0, size: 42.0 }
  var takings = List<Shape>(), counts = List<Shape>()

  // The takings are 21 with three rescues left, and then 37 with two.
  for words in ["orange", "va↓n bear"] {
    chop(reader.tab, words)
    wait(400ms)
    takings.push(reader.shape_at(chalked, :left))
    reader.tab.press("escape")
    wait(400ms)
    counts.push(reader.shape_at(sign, :left))
  }

  expect counts[0].is_like(takings[1]) and counts[1].is_like(takings[0])
  expect not counts[0].is_like(counts[1])
}
