import unicode
import ./line_breaks { lines_by_the_rules, made_up_name }

fn spelled(name: Str) -> Text { spell(name).signs.map(sign => "{sign.character}").join("") }

fn lines_of(name: Str) -> Text { spell(name).lines().map(line => written(line)).join(" / ") }

expect spelled("  Ada   Mae ") == "ADA MAE"
expect spelled("Groß") == "GROSS"
expect set_name(" ", :round).is_empty()

test "an accent stays on its letter, however it was typed" {
  expect spell(each("é", "e\u{301}", "É")).signs == [Sign { character: 'E', accents: ['\u{301}'] }]
}

test "what can't be drawn is reported once" {
  spelling = spell("Li 李李?")
  expect spelling.left_out == "李?" and not spelling.is_cut_short
}

test "a name is cut after twelve letters" {
  expect not spell("abcdefghijkl").is_cut_short
  expect spell("abcdefghijklm").is_cut_short and spelled("abcdefghijklm") == "ABCDEFGHIJKL"
}

test "a name fits its frame, in order and centered" {
  frame = Frame.all[each(0..6)]
  letters = set_name(each("I", "Nemo", "WWWWWWWWWWWW", "ÅQ & Ç 1987"), frame)
  outline = frame.outline()
  for letter in letters {
    expect letter.shapes.all(shape => shape.all(spot => depth_in(outline, spot) > 10.0))
  }

  for at in 1..letters.size {
    expect letters[at - 1].bounds.right < letters[at].bounds.left
  }

  expect (letters[0].bounds.left + letters[letters.size - 1].bounds.right).is_near(1000.0, 0.01)
}

test "the protected middle is a band across the whole letter" {
  letter = set_name("H", :plate)[0]
  expect letter.bounds.top == 640.0 and letter.bounds.bottom == 790.0
  expect letter.middle == Area { ..letter.bounds, top: 682, bottom: 748 }
}

test "any text can be set" (name: Text, frame: Frame) {
  expect set_name(name, frame).size <= 2 * most_letters
}

// Where a place on a stroke's drawing has ended up on the sheet. That's worked out from three
// points of the ink, so it owes nothing to the letter's bounds.
pub fn carried(place: Point, drawn: Line, inked: Line) -> Point {
  (b, c) = (drawn.size / 8, drawn.size * 6 / 8)
  (to_b, to_c, step) = (drawn[b] - drawn[0], drawn[c] - drawn[0], place - drawn[0])
  inked[0]
    + (inked[b] - inked[0]) * (step.dot(to_c.right()) / to_b.dot(to_c.right()))
    + (inked[c] - inked[0]) * (step.dot(to_b.right()) / to_c.dot(to_b.right()))
}

const characters = List.filled_by(0x2100, code => Char(code)).filter(is_in_alphabet)

test "however a character tilts, its middle is centered on it, as wide as it, and 44% as tall" {
  set_time_limit(2m)
  (frame, count) = (each(Frame.all), each(3, 4, 6, 12))
  for character in characters {
    strokes = strokes_of(character)
    ink = Area.enclosing(strokes.flat_map(stroke => stroke.shape))
    for letter in set_name("{character}".repeat(count), frame) {
      band = Area { ..ink, top: 28, bottom: 72 }.corners()
        .map(corner => carried(corner, strokes[0].shape, letter.shapes[0]))
      middle = letter.middle
      expect middle.center().distance((band[0] + band[2]) / 2.0) < 0.001
      expect (middle.right - middle.left).is_near(band[0].distance(band[1]), 0.001)
      expect (middle.bottom - middle.top).is_near(band[1].distance(band[2]), 0.001)

      // The box is level, so a band that tilts with the letter sticks out of it at the corners.
      // The worst is 13.9 units, for WWW in the round frame.
      expect band.all(corner => middle.distance(corner) < 14.0)
    }
  }
}

test "an accent doesn't move a letter's middle" {
  frame = each(Frame.all)
  expect set_name("ÅÇEŐ", frame).map(letter => letter.middle)
    == set_name("ACEO", frame).map(letter => letter.middle)
}

test "what's left out of a name doesn't cost it a letter, and any kind of space parts its words" {
  expect spelled("Romeo ♥ Juliet") == "ROMEO JULIET" and not spell("Romeo ♥ Juliet").is_cut_short
  expect spelled("Ada\u{a0}Mae") == "ADA MAE" and spell("Ada\u{a0}Mae").left_out == ""
}

type Scrap = letters | missing | space | no_break_space | wide_space

test "a name is its drawable words with one space between them, up to twelve on a line" (
  scraps: List<Scrap>,
) {
  var typed = "", words: List<Text> = [""]
  for scrap in scraps {
    typed.add(["Ab", "♥", " ", "\u{a0}", "\u{3000}"][Int(scrap)])
    match scrap {
      :letters => words[words.size - 1].add("AB")
      :missing => {}
      else => words.push("")
    }
  }

  whole = words.filter(word => not word.is_empty()).join(" ")
  lines = lines_by_the_rules(whole)
  expect lines_of(typed) == lines.map(line => line.first_bytes(12)).join(" / ")
  expect spell(typed).is_cut_short == lines.any(line => line.size > 12)
  expect spell(typed).left_out == if scraps.has(:missing) { "♥" } else { "" }
}

test "Nguyễn has its tilde above its circumflex" {
  shapes = set_name("Nguyễn", :plate)[4].shapes[strokes_of('E').size..]
  expect Area.enclosing(shapes[2]).bottom < Area.enclosing(shapes[0] + shapes[1]).top
}

// Each letter that the page can draw with more than one accent.
pub fn twice_accented() -> List<Text> {
  List
    .filled_by(0x2100, code => "{Char(code)}")
    .filter(typed => spell(typed).signs.any(sign => sign.accents.size > 1))
}

test "no accent touches another on the same letter" {
  expect twice_accented().size > 50
  for typed in twice_accented() {
    sign = spell(typed).signs[0]
    shapes = set_name(typed, :plate)[0].shapes[strokes_of(sign.character).size..]
    count = accent_strokes(sign.accents[0]).size
    inks =
      [shapes[..count], shapes[count..]].map(part => Area.enclosing(part.flat_map(it => copy it)))
    expect not inks[0].overlaps(inks[1])
  }
}

test "a name doesn't lose a letter because of its accent" {
  expect spelled("Hương") == "HUONG" and spelled("Việt") == "VIET"
  expect spelled("Phạm Thảo") == "PHAM THAO" and spelled("Olúṣẹ́gun") == "OLUSEGUN"
  expect spelled("\u{1E34}alil") == "KALIL"
}

fn all_characters() -> List<Char> {
  List.filled_by(0x110000, code => code).filter_map(code => Char.of(code))
}

test "no letter from A to Z is lost to any mark, typed with it or after it" {
  set_time_limit(2m)
  var lost = List<Text>()
  for character in all_characters() {
    bare = unicode.nfd("{character}")[0]
    if bare is 'A'..='Z' | 'a'..='z' and spelled("{character}") != "{Char(bare)}".upper_ascii() {
      lost.push("{character}")
    }

    if unicode.mark_category(character) is none { continue }
    for letter in "abcdefghijklmnopqrstuvwxyz".chars {
      typed = "{letter}{character}"
      if spelled(typed) != "{letter}".upper_ascii() or spell(typed).left_out != "" {
        lost.push(typed)
      }
    }
  }

  expect lost.join(" ").first_bytes(40) == ""
}

fn stand_ins(name: Str) -> Text {
  spell(name).stand_ins.map(it => "{it.typed} as {it.drawn}").join(", ")
}

test "a letter is drawn without a mark that the page lacks, and that's reported once" {
  expect set_name("\u{1E34}alil", :round) == set_name("Kalil", :round)
  expect stand_ins(each("\u{1E34}alil", "k\u{331}alil \u{1E35}")) == "\u{1E34} as K"
}

test "a letter carries the first two marks that the page can draw" {
  typed = each("a\u{300}\u{301}\u{303}", "à\u{301}\u{303}", "a\u{30F}\u{300}\u{331}\u{301}")
  expect spell(typed).signs == [Sign { character: 'A', accents: ['\u{300}', '\u{301}'] }]
  expect spell(typed).stand_ins.map(it => copy it.drawn) == ["À\u{301}"]
}

test "a letter that's drawn as it was typed, or isn't drawn at all, has no stand-in" {
  expect stand_ins("Strauß ǰ ẘ ΐ") == "" and stand_ins("abcdefghijkl\u{1E35}") == ""
  expect stand_ins("jo abcdefghijkl\u{1E35}") == ""
  expect stand_ins(each("abcdefghijk \u{1E35}", "jo abcdefghijk\u{1E35}")) == "\u{1E34} as K"
  expect stand_ins("abcdefghijk\u{1E35}") == "\u{1E34} as K"
}

test "a mark with no letter before it is left out and named" {
  (typed, drawn, left_out) = each(
    ("\u{301}a", "A", "\u{301}"),
    ("a \u{301}b", "A B", "\u{301}"),
    ("a7\u{301}", "A7", "\u{301}"),
    ("a.\u{331}", "A.", "\u{331}"),
    ("a♥\u{301}", "A", "♥\u{301}"),
    ("aи\u{306}\u{301}", "A", "Й\u{301}"),
  )

  expect spelled(typed) == drawn and spell(typed).signs.all(sign => sign.accents.is_empty())
  expect spell(typed).left_out == left_out and stand_ins(typed) == ""
}

test "Иван has no letters, and its four are named" {
  expect spelled("Иван") == "" and spell("Иван").left_out == "ИВАН"
}

type PlaceInAlphabet = Int where 0 <= it < 26

// The page lacks the last two.
table Diacritic | mark: Char {
  grave         | '\u{300}'
  circumflex    | '\u{302}'
  cedilla       | '\u{327}'
  comma_below   | '\u{326}'
  line_below    | '\u{331}'
  double_grave  | '\u{30F}'
}

test "marks take no places, and it doesn't matter whether they're typed with their letters or apart" (
  letters: List<(PlaceInAlphabet, List<Diacritic>)>,
) {
  typed = letters.map(((letter, marks)) => {
    "{Char(97 + letter)}" + marks.map(it => "{it.mark}").join("")
  })

  spelling = spell(typed.join(""))
  expect spelling == spell(unicode.nfc(typed.join("")))
  expect spelling == spell(unicode.nfd(typed.join("")))
  expect spelling.signs.size == min(12, letters.size) and spelling.left_out == ""
  expect spelling.is_cut_short == (letters.size > 12)
  for at, sign in spelling.signs {
    (letter, marks) = letters[at]
    known = marks.filter(it => it is not :line_below | :double_grave).map(it => it.mark)
    expect sign.character == Char(65 + letter) and sign.accents.size == min(2, known.size)
    expect sign.accents.all(accent => known.has(accent))
    is_reported = spelling.stand_ins.any(it => it.typed == unicode.nfc(typed[at].upper_ascii()))
    expect is_reported == (sign.accents.size < marks.size)
  }
}

const accents = List.filled_by(0x2100, code => Char(code)).filter(is_accent)
const letters_of_alphabet = characters.filter(unicode.is_letter)

// The box round each of a letter's accents.
fn accent_boxes(sign: Sign, letter: Letter) -> List<Area> {
  var from = strokes_of(sign.character).size, boxes = List<Area>()
  for accent in sign.accents {
    to = from + accent_strokes(accent).size
    boxes.push(Area.enclosing(letter.shapes[from..to].flat_map(shape => copy shape)))
    from = to
  }

  boxes
}

fn gap_between(a: Area, b: Area) -> F64 {
  max(max(a.left - b.right, b.left - a.right), max(a.top - b.bottom, b.top - a.bottom))
}

fn goes_below(accent: Char) -> Bool { accent is '\u{323}' | '\u{326}' | '\u{327}' | '\u{328}' }

test "any two marks on any letter keep apart, and each stays on its own side of the letter" {
  set_time_limit(2m)
  character = each(letters_of_alphabet)
  for name in accents.flat_map(first => accents.map(second => "{character}{first}{second}")) {
    (sign, letter) = (spell(name).signs[0], set_name(name, :plate)[0])
    boxes = accent_boxes(sign, letter)
    expect gap_between(boxes[0], boxes[1]) > 2.0
    for at, accent in sign.accents {
      expect if goes_below(accent) {
        boxes[at].center().y > letter.bounds.bottom
      } else {
        boxes[at].top < letter.bounds.top
      }
    }
  }
}

fn accents_at(name: Str, at: Int) -> List<Char> { spell(name).signs[at].accents }

fn is_drawn_whole(name: Str) -> Bool {
  spelling = spell(name)
  spelling.stand_ins.is_empty() and spelling.left_out == "" and not spelling.is_cut_short
}

test "Việt has a circumflex above its E, and a dot below" {
  expect spelled("Việt") == "VIET" and is_drawn_whole("Việt")
  expect accents_at("Việt", 2) == ['\u{323}', '\u{302}']
  letter = set_name("Việt", :plate)[2]
  boxes = accent_boxes(spell("Việt").signs[2], letter)
  expect boxes[0].top > letter.bounds.bottom and boxes[1].bottom < letter.bounds.top
}

test "Phạm Thảo has a dot below and a hook above" {
  expect is_drawn_whole("Phạm Thảo") and set_name("Phạm Thảo", each(Frame.all)).size == 8
  expect accents_at("Phạm Thảo", 2) == ['\u{323}'] and accents_at("Phạm Thảo", 7) == ['\u{309}']
}

test "Olúṣẹ́gun is the same however its E is typed" {
  name = "Olúṣ{each("\u{1EB9}\u{301}", "\u{E9}\u{323}", "e\u{323}\u{301}")}gun"
  expect spelled(name) == "OLUSEGUN" and is_drawn_whole(name)
  expect accents_at(name, 3) == ['\u{323}'] and accents_at(name, 4) == ['\u{323}', '\u{301}']
  expect set_name(name, :round) == set_name("Olúṣẹ́gun", :round)
}

// Whether two lots of ink come within a unit of each other.
pub fn runs_into(shapes: [Line], others: [Line]) -> Bool {
  shapes.any(shape => others.any(other => {
    gap_between(Area.enclosing(shape), Area.enclosing(other)) < 1.0
      and (has_edge_on(shape, other) or has_edge_on(other, shape))
  }))
}

fn has_edge_on(shape: Line, other: Line) -> Bool {
  shape.any(spot => depth_in(other + [other[0]], spot) > -1.0)
}

test "a dot below and a hook above stand clear of any letter" {
  (character, accent) = (each(letters_of_alphabet), each('\u{323}', '\u{309}'))
  shapes = set_name("{character}{accent}", :plate)[0].shapes
  count = strokes_of(character).size
  expect shapes.size == count + 1 and not runs_into(shapes[count..], shapes[..count])
}

// How far one mark's spine gets from another's.
fn strays(accent: Char, from: Char) -> F64 {
  others = accent_strokes(from).flat_map(stroke => copy stroke.spine)
  accent_strokes(accent)
      .flat_map(
        stroke => stroke.spine.map(spot => others.map(it => it.distance(spot)).min() else 0.0)
      )
      .max()
    else 0.0
}

// The pen is 10 units wide.
test "a Vietnamese mark differs from every other by more than half the width of the pen" {
  accent = each('\u{323}', '\u{309}', '\u{31B}')
  for other in accents.filter(other => other != accent) {
    expect max(strays(accent, other), strays(other, accent)) > 5.0
  }
}

test "Trường has a horn on its U and its O, and a grave too" {
  expect spelled("Trường") == "TRUONG" and is_drawn_whole("Trường")
  expect set_name("Trường", each(Frame.all)).size == 6
  expect accents_at("Trường", 2) == ['\u{31B}']
    and accents_at("Trường", 3) == ['\u{31B}', '\u{300}']
}

test "a horn is joined to any letter, and stands out above it on the right" {
  character = each(letters_of_alphabet)
  letter = set_name("{character}\u{31B}", :plate)[0]
  count = strokes_of(character).size
  expect runs_into(letter.shapes[count..], letter.shapes[..count])
  tip = letter.shapes[count].min_by(spot => spot.y) else panic("no horn")
  expect tip.y < letter.bounds.top - 10.0 and tip.x > letter.bounds.center().x
}

// Each vowel with each tone, in capitals.
fn vietnamese_vowels() -> List<Text> {
  tones = ["", "\u{300}", "\u{301}", "\u{303}", "\u{309}", "\u{323}"]
  "AĂÂEÊIOÔƠUƯY".chars.list().flat_map(vowel => tones.map(tone => unicode.nfc("{vowel}{tone}")))
}

test "every Vietnamese vowel is drawn with all its marks, in either case" {
  vowel = each(vietnamese_vowels())
  sign = spell(each(copy vowel, unicode.lower(vowel))).signs[0]
  expect [sign.character] + sign.accents == unicode.nfd(vowel).chars.list()
}

// The tops of the letters lean together in the round frame, and their feet do in the arch.
test "a dot below, a hook or a horn never runs into the next letter, or into its marks" {
  set_time_limit(3m)
  (frame, count) = (each(Frame.round, :arch), each(1, 2, 6))
  neighbors =
    characters.map(it => "{it}") + accents.map(it => "I{it}") + ["Ư", "Ỗ", "I\u{303}\u{303}"]
  for marked in "Ị Ỉ Ư Ơ Ữ Ở Ự Ể I\u{31B} T\u{31B} L\u{31B}\u{31B}".words() {
    from = strokes_of(spell(marked).signs[0].character).size
    for neighbor in neighbors {
      letters = set_name("{marked}{neighbor}".repeat(count) + marked, frame)
      for at in 1..letters.size {
        (own, other) = if at % 2 == 1 { (at - 1, at) } else { (at, at - 1) }
        expect not runs_into(letters[own].shapes[from..], letters[other].shapes)
      }
    }
  }
}

test "Đ and Ð are each a D with a bar through its stem" {
  expect spelled("Đức") == "ĐUC"
    and spelled("Đorđe") == "ĐORĐE"
    and spelled("Sigurður") == "SIGURÐUR"
  expect ["Đức", "Đorđe", "Sigurður"].all(name => is_drawn_whole(name))

  strokes = strokes_of(each('Đ', 'Ð'))
  expect strokes[..strokes.size - 1] == strokes_of('D')
  (stem, bar) = (extent(strokes[..1]), extent(strokes[strokes.size - 1..]))
  expect bar.left < stem.left and bar.right > stem.right and bar.top > 28.0 and bar.bottom < 72.0
}

test "Œ is drawn as OE, Þ as TH, and Ħ, Ŧ, Ɓ, Ɗ, Ƙ, Ƴ and Ŀ as plain letters" {
  (typed, plain, report) = each(
    ("Sœur", "Soeur", "Œ as OE"),
    ("Þór", "Thór", "Þ as TH"),
    ("Ħabib Miħa", "Habib Miha", "Ħ as H"),
    ("œ\u{301}", "oé", "Œ\u{301} as OÉ"),
    ("Ɗanjuma", "Danjuma", "Ɗ as D"),
    ("ŦƁƊƘƳĿŧɓɗƙƴŀ", "TBDKYLTBDKYL", "Ŧ as T, Ɓ as B, Ɗ as D, Ƙ as K, Ƴ as Y, Ŀ as L"),
  )

  expect set_name(typed, :round) == set_name(plain, :round)
  expect stand_ins(typed) == report and spell(typed).left_out == ""
}

test "the list of letters that are drawn more plainly ends there" {
  expect spelled("ŊƑƓƤƬƗ") == "" and spell("ŊƑƓƤƬƗ").left_out == "ŊƑƓƤƬƗ"
}

test "the limit of twelve counts what's drawn" {
  expect lines_of("Þórunn Þórsd") == "THÓRUNN / THÓRSD" and lines_of("Þórunn Þór") == "THÓRUNN THÓR"
  expect not spell("Þórunn Þórsd").is_cut_short and not spell("œœœœœœ").is_cut_short
  expect spelled("aœœœœœœ") == "AOEOEOEOEOEO" and spell("aœœœœœœ").is_cut_short
  expect is_drawn_whole("e\u{323}\u{302}".repeat(12))
}

test "a long name takes two lines, and loses letters only where a line is still too long" {
  (name, lines, is_cut_short) = each(
    ("Margaret Thompson", "MARGARET / THOMPSON", false),
    ("J. R. R. Tolkien", "J. R. R. / TOLKIEN", false),
    ("Anna Maria Ross", "ANNA MARIA / ROSS", false),
    ("Anne-Marie Li", "ANNE-MARIE / LI", false),
    ("Jo Smith-Featherstone", "JO SMITH- / FEATHERSTONE", false),
    ("Ada Lovelace", "ADA LOVELACE", false),
    ("Nguyễn Thị Phương Thảo", "NGUYỄN THỊ / PHƯƠNG THẢO", false),
    ("Anna Featherstonehaugh", "ANNA / FEATHERSTONE", true),
    ("Wolfgang Amadeus Mozart", "WOLFGANG / AMADEUS MOZA", true),
    ("Featherstonehaugh Jo", "FEATHERSTONE", true),
  )

  expect lines_of(name) == lines and spell(name).is_cut_short == is_cut_short
}

test "neither line is empty, or starts with a space" {
  for name in List.filled_by(2000, made_up_name).filter(name => not name.is_empty()) {
    expect spell(name).lines().all(line => 1 <= line.size <= 12 and line[0].character != ' ')
  }
}

// The letters of each line, as they stand on the sheet.
pub fn by_line(name: Str, letters: [Letter]) -> List<List<Letter>> {
  count = spell(name).lines()[0].count(sign => sign.character != ' ')
  if count == letters.size { [letters] } else { [letters[..count], letters[count..]] }
}

test "both lines are centered, follow the frame's curve, and have letters of one height" {
  (name, frame) = (each("Margaret Thompson", "Al Featherstone", "Anne-Marie Li"), each(Frame.all))
  lines = by_line(name, set_name(name, frame))
  expect lines.size == 2 and lines[0].all(it => it.bounds.bottom < lines[1][0].bounds.bottom)
  height = lines[0][0].bounds.bottom - lines[0][0].bounds.top
  for line in lines {
    expect (line[0].bounds.left + line[line.size - 1].bounds.right).is_near(1000.0, 0.01)
    expect line.all(letter => (letter.bounds.bottom - letter.bounds.top).is_near(height, 0.01))
    levels = line.map(letter => {
      center = letter.bounds.center()
      center.y + frame.sag * ((center.x - 500.0) / 330.0).powi(2)
    })

    expect levels.all(level => level.is_near(levels[0], 0.01))
  }
}

test "a motto is spelled as a name is, on one line of up to 24 places" {
  (motto, drawn, is_cut_short) = each(
    ("From the library of", "FROM THE LIBRARY OF", false),
    ("Not all those who wander", "NOT ALL THOSE WHO WANDER", false),
    ("Not all those who wander are lost", "NOT ALL THOSE WHO WANDER", true),
    ("  Þór ♥ Việt ", "THÓR VIỆT", false),
  )

  spelling = spell_motto(motto)
  expect spelling.lines().map(line => written(line)) == [drawn]
  expect spelling.is_cut_short == is_cut_short
}
