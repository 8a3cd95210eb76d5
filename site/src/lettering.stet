// An alphabet of capitals, each drawn in a few strokes of glue. Letters are 10 high.
import ./outline { Outline }
import ./vector { Vector }

pub const letter_height = 10.0
const letter_gap = 3.6
const space_width = 2.4

table strokes(letter: Char) -> Str? {
  'A'         => "0,10 3.6,0 7.2,10|1.1,7 6.1,7"
  'B'         => "2.5,4.7 ~6,4.7 ~6,10 2.8,10 0,10 0,0 2.5,0 ~5.4,0 ~5.4,4.7 2.5,4.7 0,4.7"
  'C'         => "7,1.4 ~5.8,0 4.3,0 ~0,0 ~0,10 4.3,10 ~5.8,10 7,8.6"
  'D'         => "0,0 0,10 2,10 ~7,10 ~7,0 2,0 0,0"
  'E'         => "5.5,0 0,0 0,10 5.5,10|0,5 4.5,5"
  'F'         => "5.5,0 0,0 0,10|0,5 4.5,5"
  'G'         => "7,1.4 ~5.8,0 4.3,0 ~0,0 ~0,10 4,10 ~7.4,10 7.4,5.5 4.3,5.5"
  'H'         => "0,0 0,10|6.4,0 6.4,10|0,5 6.4,5"
  'I'         => "0,0 0,10"
  'J'         => "4.6,0 4.6,7 ~4.6,10 ~0.3,10 0,7.8"
  'K'         => "0,0 0,10|6,0 0,6|2,4 6.2,10"
  'L'         => "0,0 0,10 5.2,10"
  'M'         => "0,10 0.5,0 4.5,7.5 8.5,0 9,10"
  'N'         => "0,10 0,0 6.8,10 6.8,0"
  'O'         => "4,0 ~8,0 ~8,10 ~0,10 ~0,0 4,0"
  'P'         => "0,10 0,0 2.6,0 ~6,0 ~6,5.8 2.6,5.8 0,5.8"
  'Q'         => "4,0 ~8,0 ~8,10 ~0,10 ~0,0 4,0|4.8,7 8.2,10.8"
  'R'         => "0,10 0,0 2.6,0 ~6,0 ~6,5.5 2.6,5.5 0,5.5|2.8,5.5 6.2,10"
  'S'         => "5.7,1.2 ~4.8,0 3,0 ~0.2,0 ~0.2,4.2 ~6,5.6 ~6,10 3,10 ~1,10 0,8.6"
  'T'         => "0,0 7,0|3.5,0 3.5,10"
  'U'         => "0,0 0,6 ~0,10 ~6.6,10 6.6,6 6.6,0"
  'V'         => "0,0 3.6,10 7.2,0"
  'W'         => "0,0 2.6,10 5.4,2 8.2,10 10.8,0"
  'X'         => "0,0 6.6,10|6.6,0 0,10"
  'Y'         => "0,0 3.4,5.4 6.8,0|3.4,5.4 3.4,10"
  'Z'         => "0,0 6.2,0 0,10 6.2,10"
  '0'         => "3,0 ~6,0 ~6,10 ~0,10 ~0,0 3,0"
  '1'         => "0,2 2.6,0 2.6,10"
  '2'         => "0.2,1.8 ~0.8,0 ~5.6,0 ~5.6,4.4 0,10 6,10"
  '3'         => "0.3,1.2 ~1.2,0 ~5.4,0 ~5.4,4.7 2.2,4.7 ~5.8,4.7 ~5.8,10 ~1,10 0,8.6"
  '4'         => "5,10 5,0 0,7 6.8,7"
  '5'         => "5.4,0 0.8,0 0.4,4.4 ~2,3.7 ~5.9,3.7 ~5.9,10 ~1,10 0,8.7"
  '6'         => "4.8,0 ~0,0.6 ~0,10 ~6,10 ~6,4.2 ~1,4.2 0.2,6.2"
  '7'         => "0,0 6,0 2,10"
  '8'         => "3,4.6 ~0.4,4.2 ~0.4,0 ~5.6,0 ~5.6,4.2 ~0,5 ~0,10 ~6,10 ~6,5 3,4.6"
  '9'         => "1.2,10 ~6,9.4 ~6,0 ~0,0 ~0,5.8 ~5,5.8 5.8,3.8"
  '&'         => "7.6,10 2.2,4 ~0.6,2.2 ~1.4,0 ~4.8,0 ~5.2,3.2 ~0,5.6 ~0,10 ~5.4,10 7.2,5.6"
  '!'         => "0,0 0,6.4|0,10"
  '?'         => "0,1.6 ~0.6,0 ~5,0 ~5,3.8 ~2.4,4.6 2.4,6.6|2.4,10"
  '.'         => "0,10"
  ','         => "0.6,9.6 0,11.6"
  '-'         => "0,5.5 3.6,5.5"
  '+'         => "0,5.5 5,5.5|2.5,3 2.5,8"
  '\'' or '’' => "0.4,0 0,2.4"
  else        => none
}

// An accent is drawn about the middle of its letter. `marked` has each of `plain` with that accent,
// as a capital and then as a small letter.
table Accent | plain: Str | marked: Str    | strokes: Str {
  acute      | "AEIOUY"   | "ÁÉÍÓÚÝáéíóúý" | "-0.6,-2.4 1.2,-3.8"
  grave      | "AEIOU"    | "ÀÈÌÒÙàèìòù"   | "0.6,-2.4 -1.2,-3.8"
  circumflex | "AEIOU"    | "ÂÊÎÔÛâêîôû"   | "-1.6,-2.4 0,-3.8 1.6,-2.4"
  diaeresis  | "AEIOU"    | "ÄËÏÖÜäëïöü"   | "-1.6,-2.8|1.6,-2.8"
  tilde      | "ANO"      | "ÃÑÕãñõ"       | "-2.2,-2.5 ~-1,-4.2 ~1,-1.8 2.2,-3.5"
  cedilla    | "C"        | "Çç"           | "0.8,10 ~2.2,12.6 0,12.8"
}

data Glyph { outline: Outline, width: F64 }

fn glyph(letter: Char) -> Glyph? {
  if letter == ' ' { return Glyph { outline: [], width: space_width } }
  for accent in Accent.all {
    position = accent.marked.chars.list().find(letter) else continue
    var base = try plain_glyph(Char(accent.plain[position % accent.plain.size]))
    base.outline.append(outline.shifted(outline.read(accent.strokes), Vector {
      x: base.width / 2.0,
    }))

    return base
  }

  plain_glyph(letter.upper_ascii())
}

fn plain_glyph(letter: Char) -> Glyph? {
  lines = outline.read(try strokes(letter))
  width = try lines.flat_map(line => line.map(place => place.x)).max()
  Glyph { outline: lines, width }
}

// Words on one line, centered on the origin.
pub data Writing { outline: Outline, width: F64 }

// Characters that the alphabet lacks are left out.
pub fn write(words: Str) -> Writing {
  var lines: Outline = [], left = 0.0
  for letter in words.trim().chars {
    found = glyph(letter) else continue
    lines.append(outline.shifted(found.outline, Vector { x: left }))
    left += found.width + letter_gap
  }

  width = max(left - letter_gap, 0.0)
  Writing {
    outline: outline.shifted(lines, Vector { x: -width / 2.0, y: -letter_height / 2.0 }),
    width,
  }
}

// The characters that `write` would leave out, each once.
pub fn missing(words: Str) -> List<Char> {
  var found = List<Char>()
  for letter in words.trim().chars {
    if glyph(letter) is none and not found.has(letter) { found.push(letter) }
  }

  found
}
