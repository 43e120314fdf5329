import random

fn broken(name: Str) -> Text {
  places = name.chars.list()
  at = break_in(places) else return name
  "{name[..first_line_size(places, at)]} / {name[at + 1..]}"
}

test broken {
  "ADA LOVELACE"            => "ADA LOVELACE"
  "MARGARET THOMPSON"       => "MARGARET / THOMPSON"
  "J. R. R. TOLKIEN"        => "J. R. R. / TOLKIEN"
  "ANNA MARIA ROSS"         => "ANNA MARIA / ROSS"
  "ANNE-MARIE LI"           => "ANNE-MARIE / LI"
  "JO SMITH-FEATHERSTONE"   => "JO SMITH- / FEATHERSTONE"
  "ANNA FEATHERSTONEHAUGH"  => "ANNA / FEATHERSTONEHAUGH"
  "WOLFGANG AMADEUS MOZART" => "WOLFGANG / AMADEUS MOZART"
  "FEATHERSTONEHAUGH JO"    => "FEATHERSTONEHAUGH JO"
  "FEATHERSTONE JO"         => "FEATHERSTONE / JO"
  "FEATHERSTONE-JO"         => "FEATHERSTONE-JO"
}

// README.md's four rules, one after another.
pub fn lines_by_the_rules(name: Str) -> List<Text> {
  if name.size <= 12 { return [name] }
  for kind in " -".bytes {
    var best: List<Text> = [], fewest = 12
    for at in 0..name.size {
      if name[at] != kind { continue }
      (first, second) = (name[..at + 1].trim(), name[at + 1..])
      if max(first.size, second.size) <= fewest {
        best = [first, second]
        fewest = max(first.size, second.size)
      }
    }

    if not best.is_empty() { return best }
  }

  for at in reverse 0..name.size {
    first = name[..at + 1].trim()
    if name[at] is ' ' | '-' and first.size <= 12 { return [first, name[at + 1..]] }
  }

  [name]
}

// Up to 30 places, with single spaces between its words.
pub fn made_up_name(number: Int) -> Text {
  var rng = random.new(number), name = ""
  for _ in 0..rng.below(31) {
    name.push_char("ABCDEFGHIJKL  -".chars.list()[rng.below(15)])
  }

  name.words().list().join(" ")
}

test "a name breaks by the first of the four rules that applies" {
  for name in List.filled_by(5000, made_up_name) {
    expect broken(name) == lines_by_the_rules(name).join(" / ")
  }
}
