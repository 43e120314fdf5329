import ./frames { Frame }
import ./line_breaks { lines_by_the_rules, made_up_name }
import ./name { set_name }

pub fn spelled(name: Str) -> Text { spell(name).signs.map(sign => "{sign.character}").join("") }

fn lines_of(name: Str) -> Text { spell(name).lines().map(line => written(line)).join(" / ") }

fn stand_ins(name: Str) -> Text {
  spell(name).stand_ins.map(it => "{it.typed} as {it.drawn}").join(", ")
}

pub fn accents_at(name: Str, at: Int) -> List<Char> { spell(name).signs[at].accents }

pub fn is_drawn_whole(name: Str) -> Bool {
  spelling = spell(name)
  spelling.stand_ins.is_empty() and spelling.left_out == "" and not spelling.is_cut_short
}

expect spelled("  Ada   Mae ") == "ADA MAE"
expect spelled("Groß") == "GROSS"

test "an accent stays on its letter, however it was typed" {
  expect spell(each("é", "e\u{301}", "É")).signs == [Sign { character: 'E', accents: ['\u{301}'] }]
}

test "a name doesn't lose a letter because of its accent" {
  expect spelled("Hương") == "HUONG" and spelled("Việt") == "VIET"
  expect spelled("Phạm Thảo") == "PHAM THAO" and spelled("Olúṣẹ́gun") == "OLUSEGUN"
  expect spelled("\u{1E34}alil") == "KALIL"
}

fn all_characters() -> List<Char> {
  List.filled_by(0x110000, code => code).filter_map(code => Char.of(code))
}

test "no letter from A to Z is lost to any mark, typed with it or after it" {
  set_time_limit(2m)
  var lost = List<Text>()
  for character in all_characters() {
    bare = unicode.nfd("{character}")[0]
    if bare is 'A'..='Z' | 'a'..='z' and spelled("{character}") != "{Char(bare)}".upper_ascii() {
      lost.push("{character}")
    }

    if unicode.mark_category(character) is none { continue }
    for letter in "abcdefghijklmnopqrstuvwxyz".chars {
      typed = "{letter}{character}"
      if spelled(typed) != "{letter}".upper_ascii() or spell(typed).left_out != "" {
        lost.push(typed)
      }
    }
  }

  expect lost.join(" ").first_bytes(40) == ""
}

test "a letter is drawn without a mark that the page lacks, and that's reported once" {
  expect set_name("\u{1E34}alil", :round) == set_name("Kalil", :round)
  expect stand_ins(each("\u{1E34}alil", "k\u{331}alil \u{1E35}")) == "\u{1E34} as K"
}

test "a letter carries the first two marks that the page can draw" {
  typed = each("a\u{300}\u{301}\u{303}", "à\u{301}\u{303}", "a\u{30F}\u{300}\u{331}\u{301}")
  expect spell(typed).signs == [Sign { character: 'A', accents: ['\u{300}', '\u{301}'] }]
  expect spell(typed).stand_ins.map(it => copy it.drawn) == ["À\u{301}"]
}

test "a letter that's drawn as it was typed, or isn't drawn at all, has no stand-in" {
  expect stand_ins("Strauß ǰ ẘ ΐ") == "" and stand_ins("abcdefghijkl\u{1E35}") == ""
  expect stand_ins("jo abcdefghijkl\u{1E35}") == ""
  expect stand_ins(each("abcdefghijk \u{1E35}", "jo abcdefghijk\u{1E35}")) == "\u{1E34} as K"
  expect stand_ins("abcdefghijk\u{1E35}") == "\u{1E34} as K"
}

type PlaceInAlphabet = Int where 0 <= it < 26

// The page lacks the last two.
table Diacritic | mark: Char {
  grave         | '\u{300}'
  circumflex    | '\u{302}'
  cedilla       | '\u{327}'
  comma_below   | '\u{326}'
  line_below    | '\u{331}'
  double_grave  | '\u{30F}'
}

test "marks take no places, and it doesn't matter whether they're typed with their letters or apart" (
  letters: List<(PlaceInAlphabet, List<Diacritic>)>,
) {
  typed = letters.map(((letter, marks)) => {
    "{Char(97 + letter)}" + marks.map(it => "{it.mark}").join("")
  })

  spelling = spell(typed.join(""))
  expect spelling == spell(unicode.nfc(typed.join("")))
  expect spelling == spell(unicode.nfd(typed.join("")))
  expect spelling.signs.size == min(12, letters.size) and spelling.left_out == ""
  expect spelling.is_cut_short == (letters.size > 12)
  for at, sign in spelling.signs {
    (letter, marks) = letters[at]
    known = marks.filter(it => it is not :line_below | :double_grave).map(it => it.mark)
    expect sign.character == Char(65 + letter) and sign.accents.size == min(2, known.size)
    expect sign.accents.all(accent => known.has(accent))
    is_reported = spelling.stand_ins.any(it => it.typed == unicode.nfc(typed[at].upper_ascii()))
    expect is_reported == (sign.accents.size < marks.size)
  }
}

test "Phạm Thảo has a dot below and a hook above" {
  expect is_drawn_whole("Phạm Thảo") and set_name("Phạm Thảo", each(Frame.all)).size == 8
  expect accents_at("Phạm Thảo", 2) == ['\u{323}'] and accents_at("Phạm Thảo", 7) == ['\u{309}']
}

test "Olúṣẹ́gun is the same however its E is typed" {
  name = "Olúṣ{each("\u{1EB9}\u{301}", "\u{E9}\u{323}", "e\u{323}\u{301}")}gun"
  expect spelled(name) == "OLUSEGUN" and is_drawn_whole(name)
  expect accents_at(name, 3) == ['\u{323}'] and accents_at(name, 4) == ['\u{323}', '\u{301}']
  expect set_name(name, :round) == set_name("Olúṣẹ́gun", :round)
}

test "Trường has a horn on its U and its O, and a grave too" {
  expect spelled("Trường") == "TRUONG" and is_drawn_whole("Trường")
  expect set_name("Trường", each(Frame.all)).size == 6
  expect accents_at("Trường", 2) == ['\u{31B}']
    and accents_at("Trường", 3) == ['\u{31B}', '\u{300}']
}

// Each vowel with each tone, in capitals.
fn vietnamese_vowels() -> List<Text> {
  tones = ["", "\u{300}", "\u{301}", "\u{303}", "\u{309}", "\u{323}"]
  "AĂÂEÊIOÔƠUƯY".chars.list().flat_map(vowel => tones.map(tone => unicode.nfc("{vowel}{tone}")))
}

test "every Vietnamese vowel is drawn with all its marks, in either case" {
  vowel = each(vietnamese_vowels())
  sign = spell(each(copy vowel, unicode.lower(vowel))).signs[0]
  expect [sign.character] + sign.accents == unicode.nfd(vowel).chars.list()
}

test "Œ is drawn as OE, Þ as TH, and Ħ, Ŧ, Ɓ, Ɗ, Ƙ, Ƴ and Ŀ as plain letters" {
  (typed, plain, report) = each(
    ("Sœur", "Soeur", "Œ as OE"),
    ("Þór", "Thór", "Þ as TH"),
    ("Ħabib Miħa", "Habib Miha", "Ħ as H"),
    ("œ\u{301}", "oé", "Œ\u{301} as OÉ"),
    ("Ɗanjuma", "Danjuma", "Ɗ as D"),
    ("ŦƁƊƘƳĿŧɓɗƙƴŀ", "TBDKYLTBDKYL", "Ŧ as T, Ɓ as B, Ɗ as D, Ƙ as K, Ƴ as Y, Ŀ as L"),
  )

  expect set_name(typed, :round) == set_name(plain, :round)
  expect stand_ins(typed) == report and spell(typed).left_out == ""
}

test "the list of letters that are drawn more plainly ends there" {
  expect spelled("ŊƑƓƤƬƗ") == "" and spell("ŊƑƓƤƬƗ").left_out == "ŊƑƓƤƬƗ"
}

test "what can't be drawn is reported once" {
  spelling = spell("Li 李李?")
  expect spelling.left_out == "李?" and not spelling.is_cut_short
}

test "a mark with no letter before it is left out and named" {
  (typed, drawn, left_out) = each(
    ("\u{301}a", "A", "\u{301}"),
    ("a \u{301}b", "A B", "\u{301}"),
    ("a7\u{301}", "A7", "\u{301}"),
    ("a.\u{331}", "A.", "\u{331}"),
    ("a♥\u{301}", "A", "♥\u{301}"),
    ("aи\u{306}\u{301}", "A", "Й\u{301}"),
  )

  expect spelled(typed) == drawn and spell(typed).signs.all(sign => sign.accents.is_empty())
  expect spell(typed).left_out == left_out and stand_ins(typed) == ""
}

test "Иван has no letters, and its four are named" {
  expect spelled("Иван") == "" and spell("Иван").left_out == "ИВАН"
}

test "what's left out of a name doesn't cost it a letter, and any kind of space parts its words" {
  expect spelled("Romeo ♥ Juliet") == "ROMEO JULIET" and not spell("Romeo ♥ Juliet").is_cut_short
  expect spelled("Ada\u{a0}Mae") == "ADA MAE" and spell("Ada\u{a0}Mae").left_out == ""
}

test "a name is cut after twelve letters" {
  expect not spell("abcdefghijkl").is_cut_short
  expect spell("abcdefghijklm").is_cut_short and spelled("abcdefghijklm") == "ABCDEFGHIJKL"
}

test "the limit of twelve counts what's drawn" {
  expect lines_of("Þórunn Þórsd") == "THÓRUNN / THÓRSD" and lines_of("Þórunn Þór") == "THÓRUNN THÓR"
  expect not spell("Þórunn Þórsd").is_cut_short and not spell("œœœœœœ").is_cut_short
  expect spelled("aœœœœœœ") == "AOEOEOEOEOEO" and spell("aœœœœœœ").is_cut_short
  expect is_drawn_whole("e\u{323}\u{302}".repeat(12))
}

type Scrap = letters | missing | space | no_break_space | wide_space

test "a name is its drawable words with one space between them, up to twelve on a line" (
  scraps: List<Scrap>,
) {
  var typed = "", words: List<Text> = [""]
  for scrap in scraps {
    typed.add(["Ab", "♥", " ", "\u{a0}", "\u{3000}"][Int(scrap)])
    match scrap {
      :letters => words[words.size - 1].add("AB")
      :missing => {}
      else => words.push("")
    }
  }

  whole = words.filter(word => not word.is_empty()).join(" ")
  lines = lines_by_the_rules(whole)
  expect lines_of(typed) == lines.map(line => line.first_bytes(12)).join(" / ")
  expect spell(typed).is_cut_short == lines.any(line => line.size > 12)
  expect spell(typed).left_out == if scraps.has(:missing) { "♥" } else { "" }
}

test "a long name takes two lines, and loses letters only where a line is still too long" {
  (name, lines, is_cut_short) = each(
    ("Margaret Thompson", "MARGARET / THOMPSON", false),
    ("J. R. R. Tolkien", "J. R. R. / TOLKIEN", false),
    ("Anna Maria Ross", "ANNA MARIA / ROSS", false),
    ("Anne-Marie Li", "ANNE-MARIE / LI", false),
    ("Jo Smith-Featherstone", "JO SMITH- / FEATHERSTONE", false),
    ("Ada Lovelace", "ADA LOVELACE", false),
    ("Nguyễn Thị Phương Thảo", "NGUYỄN THỊ / PHƯƠNG THẢO", false),
    ("Anna Featherstonehaugh", "ANNA / FEATHERSTONE", true),
    ("Wolfgang Amadeus Mozart", "WOLFGANG / AMADEUS MOZA", true),
    ("Featherstonehaugh Jo", "FEATHERSTONE", true),
  )

  expect lines_of(name) == lines and spell(name).is_cut_short == is_cut_short
}

test "neither line is empty, or starts with a space" {
  for name in List.filled_by(2000, made_up_name).filter(name => not name.is_empty()) {
    expect spell(name).lines().all(line => 1 <= line.size <= 12 and line[0].character != ' ')
  }
}

test "a motto is spelled as a name is, on one line of up to 24 places" {
  (motto, drawn, is_cut_short) = each(
    ("From the library of", "FROM THE LIBRARY OF", false),
    ("Not all those who wander", "NOT ALL THOSE WHO WANDER", false),
    ("Not all those who wander are lost", "NOT ALL THOSE WHO WANDER", true),
    ("  Þór ♥ Việt ", "THÓR VIỆT", false),
  )

  spelling = spell_motto(motto)
  expect spelling.lines().map(line => written(line)) == [drawn]
  expect spelling.is_cut_short == is_cut_short
}
