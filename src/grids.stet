// The grid that a job's coordinates are on, which says how long a level metre is on the map.
import json { Json }
import ./geometry { Ratio, Scale }

pub type Grid = ground | fixed(Scale)

pub const choices = "`ground`, or a scale from 0.99 to 1.01 with at most 8 decimals"

pub Grid is Json

pub Grid is Shown {
  fn text(self) -> Text {
    match self {
      :ground => "ground"
      :fixed(scale) => "{scale}"
    }
  }
}

pub Grid is FromText {
  misfit = "must be {choices}"

  fn read(word: Str) -> Grid? {
    match word {
      "ground" => :ground
      else => :fixed(try Scale.of(try Ratio.read(word)))
    }
  }
}

pub fn Grid.scale(self) -> Scale {
  match self {
    :ground => 1
    :fixed(scale) => scale
  }
}
