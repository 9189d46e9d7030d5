import ./helpers { at, grid_of }

test "an axis is sorted, and has each value once" {
  expect Axis.read("4, -2,0:4:2,1.50")?.text() == "-2,0,1.5,2,4"
}

test "a range is exact, and doesn't pass its end" {
  expect Axis.read("0.1:0.3:0.1")?.text() == "0.1,0.2,0.3"
  expect Axis.read("0:5:2")?.text() == "0,2,4"
  expect Axis.read("-9e9:9e9:9e9")?.text() == "-9000000000,0,9000000000"
}

test "a malformed axis is refused" {
  text = each("", "1,", "x", "1:2", "2:1:1", "1:2:0", "1:2:-1", "1:2:1:1", "1e-10", "1e10", "nan")
  expect Axis.read(text) is none
}

test "a range with a mistyped step is refused before it fills memory" {
  expect Axis.read("0:1:0.001")?.values.size == 1001
  expect Axis.read(each("0:1001:1", "9:9e9:9")) is none
}

test "a point reads back from its text" (point: Point) { expect Point.read("{point}") == point }

test "a malformed point is refused" { expect Point.read(each("", "1", "1,", "1,2,3")) is none }

test "halfway is between two points, if there's room" {
  expect halfway(at(0.5, -3), at(0.5, 2)) == at(0.5, -0.5)
  expect halfway(at(9e9, 0), at(8e9, 0)) == at(8.5e9, 0)
  expect halfway(at(0, 1), at(0.000000001, 1)) is none
}

test "both directions share a halfway point, so their answers can be compared" (
  a: Point,
  b: Point,
) {
  expect halfway(a, b) == halfway(b, a)
}

test "neighbors are one step away along one axis" {
  cases = grid_of("1,2,5", "0,4,6")
  expect cases.neighbors(at(2, 4)) == [at(5, 4), at(1, 4), at(2, 6), at(2, 0)]
  expect cases.neighbors(at(1, 6)) == [at(2, 6), at(1, 4)]
  expect cases.neighbors(at(2, 5)).is_empty()
}

test "the easiest case is the slowest and most level" {
  expect grid_of("0.7,0.3", "-4,-1,2").easiest_first()[0] == at(0.3, -1)
}

type Value = Int where -3 <= it <= 3
type Values = List<Value> where it.size > 0

test "a grid has just the cases that were listed, in any order and with any repeats" (
  speeds: Values,
  angles: Values,
  speed: Value,
  angle: Value,
) {
  cases = grid_of(speeds.map(each => "{each}").join(","), angles.map(each => "{each}").join(","))
  point = at(Number(speed), Number(angle))
  is_listed = speeds.has(speed) and angles.has(angle)
  expect cases.has(point) == is_listed
  expect cases.points().count(each => each == point) == Int(is_listed)
}
