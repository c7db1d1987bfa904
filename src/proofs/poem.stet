// Why splitting a word loses none of its marks.
part of poem

// No mark is invisible, so judged text has the same marks as typed text.
proof fn visible_keeps_marks(chars: [Char]) {
  claim marks_among(chars.filter(char => not invisibles.is_invisible(char))) == marks_among(chars)

  if chars.size > 0 { visible_keeps_marks(chars[..chars.size - 1]) }
}

// The two pieces of a word have all its marks between them.
proof fn cut_keeps_marks(word: Str, start: Str, end: Str) {
  require start.size <= word.size,
    word.is_boundary(start.size),
    start == word[..start.size],
    end == word[start.size..]
  claim marks_among(word.char_list())
    == marks_among(start.char_list()) + marks_among(end.char_list())

  // Text is cut by its bytes, so it takes a lemma to show that no character is cut in two.
  prove word.char_list() == start.char_list() + end.char_list() by {
    utf8_chars_cut(word, start.size)
  }
}
