// The frames that a design can have, and where the octopus and the name sit in each.
import json { Json }
import ./geometry { Point, point, sheet_size }
import ./paths { Line, mirrored, path }

// `sag` is how far the middle of a full-width name hangs below its ends.
pub table Frame | label: Str | head_y: F64 | name_y: F64 | sag: F64 {
  round         | "Round"    | 365         | 700         | 34
  oval          | "Oval"     | 360         | 695         | 26
  plate         | "Plate"    | 355         | 715         | 0
  arch          | "Arch"     | 365         | 735         | -16
  shield        | "Shield"   | 350         | 640         | 18
  heart         | "Heart"    | 408         | 640         | 22
}

pub Frame is Json

// Where the hub is until the head is moved, if no ribbon is in the way.
pub fn Frame.home(self) -> Point { point(sheet_size / 2.0, @head_y) }

table right_half(frame: Frame) -> Str {
  :round  => "M 500 48 C 750 48 952 250 952 500 C 952 750 750 952 500 952"
  :oval   => "M 500 44 C 722 44 888 240 888 500 C 888 760 722 956 500 956"
  :plate  => "M 500 48 L 822 48 C 822 86 852 116 890 116 L 890 884 C 852 884 822 914 822 952 L 500 952"
  :arch   => "M 500 44 C 715 44 884 215 884 430 L 884 952 500 952"
  :shield => "M 500 44 C 620 100 780 104 910 80 L 910 480 C 910 740 720 880 500 958"
  :heart  => "M 500 132 C 570 62 650 52 720 52 C 860 56 958 170 958 340 C 958 660 700 830 500 952"
}

// The inner edge of the border, which runs clockwise and ends where it began.
pub fn Frame.outline(self) -> Line { mirrored(path(right_half(self))[0], axis: sheet_size / 2.0) }
