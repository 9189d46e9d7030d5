// The cases to solve: points of speed and angle, and the grid that they form.

// Numbers are exact decimals, so that 0.1 + 0.2 names the same case as 0.3.
pub type Number = Decimal(9)

// Digits, with perhaps a minus sign before them and one point among them.
spec fn is_plain_number(text: [u8]) -> Bool {
  text.size > 0 and text[text.size - 1].is_digit() and every at, byte in text {
    byte.is_digit()
      or (byte == '-' and at == 0)
      or (byte == '.' and at > 0 and text[at - 1].is_digit() and not text[..at].has('.'))
  }
}

pub fn show(number: Number) -> Text {
  claim is_plain_number(result)

  number.text().without_trailing_zeros()
}

// How far apart two numbers are, counted in their last decimal place.
pub fn distance(a: Number, b: Number) -> i128 {
  if a < b { i128(b.units) - a.units } else { i128(a.units) - b.units }
}

fn middle(a: Number, b: Number) -> Number {
  claim min(a, b) <= result <= max(a, b)
  claim -1 <= distance(a, result) - distance(result, b) <= 1

  Number.units(Int((i128(a.units) + b.units) / 2))
}

pub data Point { speed: Number, angle: Number }

pub spec fn Point.precedes(self, other: Point) -> Bool {
  @speed < other.speed or (@speed == other.speed and @angle < other.angle)
}

pub Point is Shown {
  fn text(self) -> Text { "{show(@speed)},{show(@angle)}" }
}

pub Point is FromText {
  misfit = "must be SPEED,ANGLE, such as 0.5,-2"

  fn read(text: Str) -> Point? {
    (speed, angle) = text.cut(',')
    Point { speed: try Number.read(speed), angle: try Number.read(try angle) }
  }
}

// Returns none if the points are too close together to have one between them.
pub fn halfway(a: Point, b: Point) -> Point? {
  point = Point { speed: middle(a.speed, b.speed), angle: middle(a.angle, b.angle) }
  if point == a or point == b { none } else { point }
}

// The values along one side of the grid, in rising order and with no repeats.
pub type Axis { pub readonly values: List<Number> } where values.size > 0
  claim every i in 0..@values.size {
    every j in 0..i { @values[j] < @values[i] }
  }

pub Axis is Shown {
  fn text(self) -> Text { @values.map(value => show(value)).join(",") }
}

pub Axis is FromText {
  misfit = "must be numbers or FIRST:LAST:STEP ranges of up to 1,000 steps, such as 0:10:2,12.5"

  fn read(text: Str) -> Axis? {
    var values = List<Number>()
    for item in text.split(',') { values.append(try read_range(item)) }
    values.sort()
    values.dedup()
    Axis { values }
  }
}

// A mistyped step could ask for billions of cases. An axis that's really longer can list several
// ranges.
type Steps = Int where 0 <= it <= 1000

// Reads FIRST:LAST:STEP, or a single number.
fn read_range(text: Str) -> List<Number>? {
  match text.split(':').map(part => Number.read(part.trim())) {
    [some(value)] => [value]
    [some(first), some(last), some(step)] if first <= last and step > 0 => {
      steps = try Steps.of(distance(first, last) / step.units)
      List.filled_by(steps + 1, index => Number.units(Int(i128(index) * step.units + first.units)))
    }
    else => none
  }
}

fn Axis.position(self, value: Number) -> Size? {
  index = @values.partition_point(each => each < value)
  if @values.get(index) == value { index } else { none }
}

// The values on either side of one of this axis's own.
fn Axis.beside(self, value: Number) -> List<Number> {
  index = @position(value) else return []
  [index + 1, index - 1].filter_map(neighbor => @values.get(neighbor))
}

pub data Grid { speeds: Axis, angles: Axis }

pub fn Grid.points(self) -> List<Point> {
  claim every point: Point {
    result.has(point) == (@speeds.values.has(point.speed) and @angles.values.has(point.angle))
  }

  claim every i in 0..result.size {
    every j in 0..i { result[j].precedes(result[i]) }
  }

  @speeds.values.flat_map(speed => @angles.values.map(angle => Point { speed, angle }))
}

pub fn Grid.has(self, point: Point) -> Bool {
  @speeds.position(point.speed) is not none and @angles.position(point.angle) is not none
}

// The cases that are one step away in angle or in speed. A point that's off the grid has none.
pub fn Grid.neighbors(self, point: Point) -> List<Point> {
  if not @has(point) { return [] }

  // With speeds first, each speed tends to be reached once, and then filled in by angle.
  @speeds.beside(point.speed).map(speed => Point { ..point, speed })
    + @angles.beside(point.angle).map(angle => Point { ..point, angle })
}

// A cold start is likeliest to settle at a low speed, with the wing nearly level.
pub fn Grid.easiest_first(self) -> List<Point> {
  @points().sorted_by(point => (point.speed, distance(point.angle, 0)))
}
