// Says how long words are in the fonts that the margins are promised for.

// Arial and Liberation Sans are made to have Helvetica's widths.
pub type Font = helvetica | dejavu_sans

// This leaves out kerning.
pub fn Font.length_of(self, words: Str, size: F64, is_bold: Bool) -> F64 {
  total = words.char_list().sum(letter => {
    (helvetica, helvetica_bold, dejavu, dejavu_bold) = widths_of(letter)
    match self {
      :helvetica => if is_bold { helvetica_bold } else { helvetica }
      :dejavu_sans => if is_bold { dejavu_bold } else { dejavu }
    }
  })

  F64(total) * size / 1000.0
}

// In thousandths of the font's size, rounded up. They're from the files of Liberation Sans and
// DejaVu Sans, each regular and then bold.
table widths_of(letter: Char) -> (Int, Int, Int, Int) {
  ' ' or '\u{a0}'                 => (278, 278, 318, 349)
  '!'                             => (278, 334, 401, 457)
  '\''                            => (191, 238, 275, 307)
  ',' or '.' or '·'               => (278, 278, 318, 380)
  '-'                             => (334, 334, 361, 416)
  ':'                             => (278, 334, 337, 400)
  '=' or '−'                      => (584, 584, 838, 838)
  '?'                             => (557, 611, 531, 581)
  '_'                             => (557, 557, 500, 500)
  '0'..='9'                       => (557, 557, 637, 696)
  'A'                             => (667, 723, 685, 774)
  'B'                             => (667, 723, 687, 763)
  'C'                             => (723, 723, 699, 734)
  'D'                             => (723, 723, 771, 831)
  'E'                             => (667, 667, 632, 684)
  'F'                             => (611, 611, 576, 684)
  'G'                             => (778, 778, 775, 821)
  'H'                             => (723, 723, 752, 837)
  'I'                             => (278, 278, 295, 373)
  'J'                             => (500, 557, 295, 373)
  'K'                             => (667, 723, 656, 775)
  'L'                             => (557, 611, 558, 638)
  'M'                             => (834, 834, 863, 996)
  'N'                             => (723, 723, 749, 837)
  'O' or 'Q'                      => (778, 778, 788, 851)
  'P'                             => (667, 667, 604, 733)
  'R'                             => (723, 723, 695, 771)
  'S'                             => (667, 667, 635, 721)
  'T'                             => (611, 611, 611, 683)
  'U'                             => (723, 723, 732, 813)
  'V'                             => (667, 667, 685, 774)
  'W'                             => (944, 944, 989, 1104)
  'X'                             => (667, 667, 686, 771)
  'Y'                             => (667, 667, 611, 725)
  'Z'                             => (611, 611, 686, 726)
  'a'                             => (557, 557, 613, 675)
  'b' or 'd' or 'g' or 'p' or 'q' => (557, 611, 635, 716)
  'c'                             => (500, 557, 550, 593)
  'e'                             => (557, 557, 616, 679)
  'f'                             => (278, 334, 353, 436)
  'h' or 'n' or 'u'               => (557, 611, 634, 712)
  'i' or 'j' or 'l'               => (223, 278, 278, 343)
  'k'                             => (500, 557, 580, 666)
  'm'                             => (834, 890, 975, 1042)
  'o'                             => (557, 611, 612, 688)
  'r'                             => (334, 390, 412, 494)
  's'                             => (500, 557, 521, 596)
  't'                             => (278, 334, 393, 479)
  'v' or 'y'                      => (500, 557, 592, 652)
  'w'                             => (723, 778, 818, 924)
  'x'                             => (500, 557, 592, 646)
  'z'                             => (500, 500, 525, 583)
  else                            => panic("a letter hasn't been measured")
}
