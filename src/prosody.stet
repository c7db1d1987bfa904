// The terms that the modules share: lengths and marks, the feet and slots of a meter, and the
// changes that make up a mend.

// The length of a syllable in a meter.
pub table Length | symbol: Char {
  long           | '='
  short          | '-'
}

// How an editor has marked a syllable of a line.
pub table Mark | symbol: Char {
  long         | '='
  short        | '-'
  flexible     | '~'
}

// A foot that the table writes as bare marks has an empty name.
pub data Foot { name: Text = "", lengths: List<Length>, is_extra: Bool = false }

// A place in a meter, which exactly one of its feet has to fill. The first is preferred, and the
// others are its substitutions. An optional extra syllable is a slot that also has an empty foot.
pub data Slot { feet: List<Foot> }

pub fn Slot.is_optional(self) -> Bool { @feet.any(foot => foot.lengths.is_empty()) }

pub data Meter { name: Text, slots: List<Slot> }

pub table Mark.can_be(self, length: Length) -> Bool {
  :flexible | _      => true
  :long     | :long  => true
  :short    | :short => true
  _         | _      => false
}

pub fn Mark.of_symbol(symbol: Char) -> Mark? {
  claim (result == :long) == (symbol == '=')
  claim (result == :short) == (symbol == '-')
  claim (result == :flexible) == (symbol == '~')

  Mark.all.first_where(mark => mark.symbol == symbol)
}

pub fn Length.of_symbol(symbol: Char) -> Length? {
  Length.all.first_where(length => length.symbol == symbol)
}

pub type Action = turn | drop | add(Length)

// `at` is the index of a syllable in the line as it was marked. One that's added goes before it.
pub data Change { at: Size, action: Action }

// The changes that make a line fit a meter, from the start of the line to its end.
pub type Mend = List<Change>
