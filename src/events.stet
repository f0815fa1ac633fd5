// The things that happen in a survey. They're all that is saved: every coordinate is worked out
// from them, in order.
import json { Json }
import ./geometry { Coordinate, Position, Reading }
import ./grids { Grid }

pub type Name = Text where is_name(it)
pub type Note = Text where is_printable(it)

fn is_name(text: Str) -> Bool {
  not text.is_empty() and not text.has(' ') and is_printable(text)
}

fn is_printable(text: Str) -> Bool {
  not text.chars.any(char => char == '\t' or char == '\n' or char.is_unsafe_to_print())
}

pub data Marker { name: Name, east: Coordinate, north: Coordinate, height: Coordinate }
pub data Sighting { name: Name, reading: Reading, note: Note = "" }

pub type Event =
  | marker(Marker)   // A known marker is entered.
  | correct(Marker)  // A marker's coordinates were wrong all along.
  | promote(Name)    // A confirmed point becomes a marker, for the setups after it.
  | check(Sighting)  // A marker is sighted.
  | point(Sighting)  // A point is measured.
  | moved            // The operator has moved the tripod.
  | restart          // The recorder starts, perhaps after a power cut.
  | grid(Grid)       // The job's coordinates were on this grid all along.
  | stayed           // The operator takes back `moved`.

pub Event is Json

pub fn Marker.position(self) -> Position {
  Position { east: @east, north: @north, height: @height }
}
