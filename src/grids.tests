import ./field { at, first_stand, utm_scale_at, wall }
import ./geometry { Position }

test "each kind of grid" {
  expect Grid.read("ground") == :ground
  expect Grid.read("utm") == :utm
  expect Grid.read("0.99925") == :fixed(0.99925)
  expect Grid.read("0.99") == :fixed(0.99)
  expect Grid.read("1.01000000") == :fixed(1.01)
  expect Grid.read("1") == :fixed(1)
}

test "anything else is no grid" {
  expect Grid.read(
    each("", "Ground", "0.98999999", "1.01000001", "0.999250001", "-1", "0,999", "nan")
  ) is none
}

test "a grid is read back as it's shown" (grid: Grid) { expect Grid.read("{grid}") == grid }

fn scale_of(markers: [Position]) -> Scale {
  reading = first_stand.read(wall)
  Grid.utm.scale_at(markers.map(position => Reference { position, reading }))
}

test "UTM's scale in the middle of a zone, and at Andamarca" {
  expect scale_of([at(499_000, 0, -10), at(501_000, 9_000_000, 10)]) == 0.9996
  expect scale_of([at(612_000, 8_400_099.9221, 3400), at(612_079.9377, 8_400_000, 3400)])
    == 0.99922132
}

test "it's the means that stop at UTM's limits, and not each marker" {
  expect scale_of([at(0, 0, -2000), at(1_000_000, 0, 2000)]) == 0.9996
  (far, count) = (Metres(1_000_000_000), each(2, 100_000))
  expect scale_of(List.filled(count, at(far, 0, -far))) == scale_of([at(900_000, 0, -500)])
  expect scale_of(List.filled(count, at(-far, 0, far))) == scale_of([at(100_000, 0, 9000)])
}

// These go well past UTM's limits.
type East = Metres where 0 <= it <= 1_000_000
type Height = Metres where -2000 <= it <= 11_000
type Places = List<(East, Height)> where it.size > 0

test "UTM's scale is the formula's to the nearest eighth decimal, in any order" (places: Places) {
  markers = places.map(((east, height)) => at(east, 8_400_000, height))
  expect (F64(scale_of(markers)) - utm_scale_at(markers)).abs() < 0.500001e-8
  expect scale_of(markers.reversed()) == scale_of(markers)
}
