// Works out which letters and marks are drawn for a name or a motto, and what's left out of it.
import unicode
import ./alphabet { is_accent, is_in_alphabet, plainer_letters }
import ./line_breaks { break_in, first_line_size, most_letters }

pub const most_motto_letters = 24
const most_accents = 2

pub type Accents = List<Char> where it.size <= most_accents
pub data Sign { character: Char, accents: Accents = [] }

// A letter that's drawn in a plainer form than it was typed in. Both are in capitals.
pub data StandIn { typed: Text, drawn: Text }

// `left_out` has the characters that the alphabet lacks, and `is_cut_short` says that there were
// more letters than fit. A second line comes after the space or the hyphen at `break_at`.
pub data Spelling {
  signs: List<Sign>,
  break_at: Int?,
  stand_ins: List<StandIn>,
  left_out: Text,
  is_cut_short: Bool,
}

pub fn Spelling.lines(self) -> List<List<Sign>> {
  at = @break_at else return [@signs]
  [@signs[..first_line_size(@signs.map(sign => sign.character), at)], @signs[at + 1..]]
}

pub fn spell(name: Str) -> Spelling {
  whole = spell_whole(name)
  break_at = break_in(whole.signs.map(sign => sign.character))
  last_line_start = break_at.map(at => at + 1) else 0
  whole.cut_after(last_line_start + most_letters, break_at: break_at)
}

pub fn spell_motto(motto: Str) -> Spelling { spell_whole(motto).cut_after(most_motto_letters) }

// A spelling before any of it is cut off. Each stand-in has the place where it first comes.
data WholeSpelling { signs: List<Sign>, stand_ins: List<(Int, StandIn)>, left_out: Text }

fn WholeSpelling.cut_after(self, places: Int, break_at: Int? = none) -> Spelling {
  Spelling {
    signs: @signs[..min(places, @signs.size)],
    break_at,
    stand_ins: @stand_ins.filter(it => it.0 < places).map(it => copy it.1),
    left_out: @left_out,
    is_cut_short: @signs.size > places,
  }
}

fn spell_whole(text: Str) -> WholeSpelling {
  var signs = List<Sign>(), stand_ins = List<(Int, StandIn)>(), left_out = ""
  for word in unicode.words(text) {
    var needs_space = not signs.is_empty()
    for typed in capitals_of(word) {
      (kept, lost) = signs_for(typed)
      for character in lost {
        if not left_out.contains("{character}") { left_out.push_char(character) }
      }

      if kept.is_empty() { continue }
      if needs_space { signs.push(Sign { character: ' ' }) }
      needs_space = false

      stand_in = StandIn { typed, drawn: written(kept) }
      is_plainer = lost.is_empty() and stand_in.drawn != typed
      if is_plainer and not stand_ins.any(it => it.1 == stand_in) {
        stand_ins.push((signs.size, stand_in))
      }

      signs.append(kept)
    }
  }

  WholeSpelling { signs, stand_ins, left_out }
}

// Each character of a word as a capital, together with the marks that follow it.
fn capitals_of(word: Str) -> List<Text> {
  var capitals = List<Text>()
  for typed in unicode.nfc(word).chars {
    // A mark keeps its case, since the capital of an iota below is a Greek letter.
    capital = if is_mark(typed) { "{typed}" } else { unicode.upper("{typed}") }
    for character in capital.chars {
      if capitals.is_empty() or not is_mark(character) { capitals.push("") }
      capitals[capitals.size - 1].push_char(character)
    }
  }

  capitals.map(capital => unicode.nfc(capital))
}

fn is_mark(character: Char) -> Bool { unicode.mark_category(character) is not none }

// What's drawn for one capital and its marks, and the characters that are left out. The marks are
// taken in Unicode's order, so it doesn't matter how they were typed.
fn signs_for(typed: Str) -> (List<Sign>, List<Char>) {
  parts = unicode.nfd(typed).chars.list()
  (character, marks) = (parts[0], parts[1..])
  var signs = (plainer_letters(character) else [character]).map(it => Sign { character: it })
  if not signs.all(sign => is_in_alphabet(sign.character)) { return ([], typed.chars.list()) }
  if not unicode.is_letter(character) { return (signs, marks) }

  var accents = marks.filter(is_accent)
  accents.truncate(most_accents)
  signs[signs.size - 1].accents = accents
  (signs, [])
}

fn written(signs: [Sign]) -> Text {
  characters = signs.flat_map(sign => [sign.character] + sign.accents)
  unicode.nfc(characters.map(character => "{character}").join(""))
}
