// The colors that a design can be printed in, and the ways to fill the water behind it.
import json { Json }

// The part that a color plays in a picture.
pub type Tone = paper | line | skin | shade | belly | letter | brass

pub table Ink | label: Str | paper: Literal | line: Literal | skin: Literal | shade: Literal
    | belly: Literal | letter: Literal | brass: Literal {
  vermilion | "Vermilion" | "#f7eedb" | "#1d1715" | "#e0532f" | "#ad3220" | "#f9d9ac" | "#17565c" | "#e9b44c"
  indigo    | "Indigo"    | "#f4f1e8" | "#111a33" | "#4f7cba" | "#2e4f8c" | "#dbe6f0" | "#c2372a" | "#e9c468"
  verdigris | "Verdigris" | "#f3efdc" | "#12231f" | "#4aa08a" | "#287263" | "#e6edc8" | "#8f2748" | "#e5a94e"
  black     | "Black"     | "#ffffff" | "#000000" | "#ffffff" | "#000000" | "#ffffff" | "#000000" | "#ffffff"
}

pub Ink is Json

pub fn Ink.color(self, tone: Tone) -> Literal {
  match tone {
    :paper => @paper
    :line => @line
    :skin => @skin
    :shade => @shade
    :belly => @belly
    :letter => @letter
    :brass => @brass
  }
}

pub table Water | label: Str {
  clear         | "Clear"
  waves         | "Waves"
  deep          | "Deep"
}

pub Water is Json

pub fn Water.tone(self) -> Tone {
  if self == :deep { :line } else { :paper }
}
