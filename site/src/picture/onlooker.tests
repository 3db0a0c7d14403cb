// Reads a traced picture as a player would, by the shapes, colours and places of its marks.
import ../rules/game { Game }
import ../rules/ring { Player, Way }
import ./colours
import ./frame { Frame }
import ./layout { Layout, centre }
import ./lettering
import ./point { Point, whole_sheet }
import ./tracing { Kind, Mark, marks_of }

// The ruler only turns a point on the cloth into a seat. counting.tests checks it against the
// hands.
pub data Picture { marks: List<Mark>, ruler: Layout }

pub fn look_at(frame: Frame, is_detailed: Bool = false) -> Picture {
  marks = marks_of(frame, is_detailed: is_detailed)
  backdrop =
    marks.find_last_where(mark => mark.text.ends_with(" kitchen")) else panic("it's the kitchen")
  Picture {
    marks: marks[backdrop..].filter(mark => mark.grip.opacity > 0.3),
    ruler: Layout { seats: frame.game.night().seats, share: frame.game.rhythm.tweed.share() },
  }
}

// The picture with no wash, and long after any print rose or any verdict was written.
pub fn picture_of(game: Game, counts_aloud: Bool = false) -> Picture {
  look_at(Frame { game, now: 60_000.0, counts_aloud })
}

pub fn Picture.all(self, kind: Kind, text: Str) -> List<Mark> {
  @marks.filter(mark => mark.kind == kind and mark.text == text)
}

pub fn Picture.lines(self, colour: Str) -> List<Mark> {
  @marks.filter(mark => mark.kind == :line and mark.colour == colour)
}

// The chairs, clockwise from the one on the far left.
pub fn Picture.chairs(self) -> List<Point> {
  places = @all(:cutout, "chair").map(mark => mark.grip.origin)
  round = places.sorted_by(
    place => (1000.0 * (place.y - centre.y).atan2(place.x - centre.x)).to_int_clamped()
  )
  first = round.find_where(place => places.all(other => place.x <= other.x)) else panic("no chairs")
  round[first..] + round[..first]
}

// Points all along a path that starts with an M, and goes on by Ls alone or by Qs alone.
pub fn along(mark: Mark) -> List<Point> {
  points = mark.points()
  stride = if mark.text.contains("Q") { 2 } else { 1 }
  var found = List<Point>()
  for start in 0..points.size - stride by stride {
    (from, bend, to) = (points[start], points[start + 1], points[start + stride])
    for step in 0..=8 {
      share = F64(step) / 8.0
      found.push(from.toward(bend, share).toward(bend.toward(to, share), share))
    }
  }

  found
}

// How far a point is outside the box that these words fill.
pub fn clearance(words: Mark, point: Point) -> F64 {
  offset = point - words.grip.origin
  width = lettering.width_of(words.text, words.width)
  max(offset.x.abs() - width / 2.0, offset.y.abs() - words.width / 2.0)
}

pub fn nearest(places: [Point], point: Point) -> Int {
  var best = 0
  for index, place in places {
    if (place - point).length() < (places[best] - point).length() { best = index }
  }

  best
}

pub fn Picture.chair_near(self, point: Point) -> Int { nearest(@chairs(), point) }

// The seat that a point on the table is in front of.
pub fn Picture.seat_before(self, point: Point) -> Int {
  nearest(List.filled_by(@ruler.seats, seat => @ruler.cloth(F64(seat), outward: -30)), point)
}

// Where the cloth's folds are, in seats, to the nearest twentieth.
pub fn Picture.folds(self) -> List<F64> {
  [folds] = @lines(colours.black).filter(mark => mark.width == 3.0) else panic("there's one cloth")
  ticks = List.filled_by(20 * @ruler.seats, tick => @ruler.cloth(F64(tick) / 20.0))
  points = folds.points()
  List.filled_by(
    points.size / 3,
    fold => F64(nearest(ticks, points[3 * fold].toward(points[3 * fold + 2], 0.5))) / 20.0,
  )
}

// The eye follows a fold to the nearest one in the next picture. This is how far sunwise that is.
pub fn Picture.drift_from(self, fold: F64) -> F64 {
  half_way = F64(@ruler.seats) / 2.0
  drifts = @folds().map(place => (place - fold + half_way).floor_mod(2.0 * half_way) - half_way)
  drifts.min_by(drift => (100.0 * drift.abs()).to_int_clamped()) else panic("the cloth has folds")
}

pub fn way_round(from: Point, to: Point) -> Way {
  (first, second) = (from - centre, to - centre)
  if first.x * second.y > first.y * second.x { :sunwise } else { :widdershins }
}

// This is the head of an arrow that shows the way of the next pass.
pub fn is_arrowhead(mark: Mark) -> Bool { mark.kind == :line and mark.text == "M-13 -9L0 0L-13 9" }

// Which way each arrowhead points.
pub fn Picture.arrows(self) -> List<Way> {
  @marks.filter(is_arrowhead).map(head => {
    points = head.points()
    way_round(points[0].toward(points[2], 0.5), points[1])
  })
}

pub fn is_head(mark: Mark) -> Bool { mark.kind == :cutout and mark.text.ends_with("'s head") }

pub fn Picture.arms(self) -> List<Mark> {
  @marks.filter(mark => mark.kind == :line and mark.width == 11.0)
}

// The sign has to be in front of the lamp and the company.
pub fn Picture.calls_turn(self) -> Bool {
  front = @marks.find_last_where(is_head) else panic("nobody's here")
  @marks[front..].any(mark => mark.kind == :words and mark.text == "turn!")
}

pub fn Picture.is_dark(self) -> Bool {
  @all(:solid, whole_sheet).any(mark => mark.colour.starts_with("#0") and mark.grip.opacity > 0.9)
}

pub table crayon_of(player: Player) -> Str {
  :left  => colours.red
  :right => colours.blue
}

// How many times as wide as the white ring on this player's hands their own ring is, if it shows.
pub fn Picture.ring(self, player: Player) -> F64? {
  target = try @lines(colours.white).first_where(
    mark => mark.width == 6.0 and @seat_before(mark.grip.origin) == player.seat(@ruler.seats)
  )
  ring = try @lines(crayon_of(player))
    .first_where(mark => mark.text == target.text and mark.grip.origin == target.grip.origin)
  ring.grip.scale / target.grip.scale
}

// A player's rings are bold lines in their own colour, and so are their sleeves.
pub fn is_bold_line_of(mark: Mark, player: Player) -> Bool {
  mark.kind == :line and mark.colour == crayon_of(player) and mark.width > 5.0
}

pub fn Picture.rings_of(self, player: Player) -> List<Mark> {
  @marks.filter(mark => is_bold_line_of(mark, player) and mark.text.ends_with("Z"))
}

pub fn Picture.ticks(self) -> List<Mark> { @lines(colours.green).filter(mark => mark.width == 5.0) }

pub fn Picture.handprints(self) -> List<Mark> { @lines(colours.ice) }

// The seats that have a handprint in front of them.
pub fn Picture.prints(self) -> List<Int> {
  @handprints().map(mark => {
    spots = List.filled_by(@ruler.seats, seat => @ruler.cloth(F64(seat), outward: -90))
    nearest(spots, mark.grip.origin)
  })
}

// Whose head is drawn at each chair, by the name that an Islander has in the code.
pub fn Picture.faces(self) -> List<Text> {
  heads = @marks.filter(is_head)
  places = heads.map(head => head.grip.origin)
  @chairs().map(chair => heads[nearest(places, chair)].text.replace("'s head", ""))
}

pub fn Picture.words(self) -> List<Mark> { @marks.filter(mark => mark.kind == :words) }

pub fn is_print_label(mark: Mark) -> Bool { mark.kind == :words and mark.text.ends_with(" back") }

pub fn Picture.print_labels(self) -> List<Text> {
  @marks.filter(is_print_label).map(mark => mark.text)
}

// The number that's written just above the name of this way.
pub fn Picture.count_of(self, way: Way) -> Int? {
  label = try @all(:words, way.name).first()
  number = try @words()
    .first_where(mark => mark != label and (mark.grip.origin - label.grip.origin).length() < 45.0)
  number.text.to_int()
}

pub fn Picture.trail_lines(self) -> List<Mark> {
  @marks.filter(mark => mark.kind == :line and mark.width == 4.8)
}

// The seats at the two ends of each trail.
pub fn Picture.trails(self) -> List<List<Int>> {
  @trail_lines().map(trail => {
    points = trail.points()
    [@seat_before(points[0]), @seat_before(points[points.size - 1])].sorted()
  })
}

// Each is one layer of the paint that has gathered over a sitter.
pub fn Picture.puddles(self) -> List<Mark> {
  @marks.filter(mark => mark.colour.starts_with("#1f86b8"))
}

// The chairs that have a puddle over them.
pub fn Picture.wet_chairs(self) -> Set<Int> {
  Set.of(@puddles().map(puddle => {
    var total = Point {}
    for corner in puddle.points() { total += corner }
    @chair_near(total / F64(puddle.points().size))
  }))
}

// These two are a visitor's.
pub fn Picture.fingertips(self) -> List<Mark> {
  @lines(colours.white).filter(mark => mark.width == 7.0)
}

pub fn Picture.pupils(self) -> List<Mark> {
  @marks.filter(mark => mark.kind == :solid and mark.colour == colours.navy)
}

// The passes of a lost night's path, in order.
pub fn Picture.passes(self) -> List<Mark> {
  @marks.filter(mark => mark.kind == :line and mark.width == 6.5 and mark.text.contains("Q"))
}

pub fn Picture.has_arrowhead(self, pass: Mark, tip: Point) -> Bool {
  @lines(pass.colour).any(head => head.width == 5.2 and (head.grip.origin - tip).length() < 0.1)
}
