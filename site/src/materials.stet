// What's on the craft table.
import colors { Color }
import json { Json }
import ./geometry { Radius }

// A glue is wet for `wet_throws` throws after it's drawn. It's tinted until then, and dries clear.
pub table Glue | label: Str | wet_throws: Int | hue: Int {
  quick        | "Quick"    | 1               | 36
  medium       | "Medium"   | 3               | 326
  slow         | "Slow"     | 6               | 200
}

// A paper's color is a hue in degrees, and then a saturation and a lightness in percent.
pub table Paper | label: Str  | hue: Int | saturation: Int | lightness: Int {
  cherry        | "Cherry"    | 354      | 80              | 52
  tangerine     | "Tangerine" | 24       | 96              | 56
  lemon         | "Lemon"     | 49       | 98              | 58
  lime          | "Lime"      | 84       | 62              | 52
  fern          | "Fern"      | 150      | 62              | 35
  lagoon        | "Lagoon"    | 178      | 68              | 45
  sky           | "Sky"       | 203      | 88              | 66
  cobalt        | "Cobalt"    | 224      | 74              | 50
  violet        | "Violet"    | 270      | 58              | 58
  pink          | "Pink"      | 334      | 92              | 74
  gold          | "Gold"      | 43       | 76              | 56
  cocoa         | "Cocoa"     | 22       | 44              | 34
  ink           | "Ink"       | 235      | 24              | 17
  snow          | "Snow"      | 40       | 30              | 96
}

// The paper's color in CSS's notation, made so many percent lighter.
pub fn Paper.shade(self, lighter: Int) -> Text {
  "hsl({@hue} {@saturation}% {@lightness + lighter}%)"
}

// A style can't be given just any text, so the views use these, which are worked out by the build.
const paper_colors: List<Color> =
  Paper.all.map(paper => colors.parse(paper.shade(0)) else panic("a shade is a color"))

pub fn Paper.color(self) -> Color { paper_colors[Int(self)] }

// `radius` is half the width of the line that a nozzle draws.
pub table Nozzle | label: Str | radius: Radius {
  fine           | "Fine"     | 4
  round          | "Round"    | 10
  broad          | "Broad"    | 26
}

// How much confetti is thrown, and about how far it spreads from where it's aimed.
pub table Amount | label: Str | dots: Size | spread: F64 {
  pinch          | "Pinch"    | 260        | 80.0
  handful        | "Handful"  | 1000       | 210.0
  shower         | "Shower"   | 3600       | 600.0
}

pub table Stock | label: Str | color: Literal {
  cream         | "Cream"    | "#faf3e3"
  blush         | "Blush"    | "#fbdcd8"
  mint          | "Mint"     | "#d5eee0"
  kraft         | "Kraft"    | "#cba77a"
  midnight      | "Midnight" | "#1c2142"
}

pub Glue is Json
pub Paper is Json
pub Nozzle is Json
pub Amount is Json
pub Stock is Json
