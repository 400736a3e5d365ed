// Single-stroke capitals, since a plotter can't fill a font's outlines. They're in the notation of
// sketch.stet, from x = 0, with the top at y = 0 and the baseline at y = 8.

pub const height = 8.0

pub table letter(char: Char) -> Str? {
  'A'         => "M0,8 2.7,0 5.4,8 M0.9,5.7 4.5,5.7"
  'B'         => "M2,3.8 Q4.2,3.8 Q4.2,0 2,0 0,0 0,8 2.3,8 Q4.7,8 Q4.7,3.8 2.3,3.8 0,3.8"
  'C'         => "M5,1 Q4.2,0 3.1,0 Q0,0 Q0,8 3.1,8 Q4.3,8 5,6.9"
  'D'         => "M0,0 0,8 1.5,8 Q5,8 Q5,0 1.5,0 0,0"
  'E'         => "M4.1,0 0,0 0,8 4.2,8 M0,3.9 3.3,3.9"
  'F'         => "M4.1,0 0,0 0,8 M0,3.9 3.2,3.9"
  'G'         => "M5,1 Q4.2,0 3.1,0 Q0,0 Q0,8 3,8 Q5.3,8 5.3,4.6 3.1,4.6"
  'H'         => "M0,0 0,8 M4.7,0 4.7,8 M0,4 4.7,4"
  'I'         => "M0.2,0 0.2,8"
  'J'         => "M3.6,0 3.6,5.6 Q3.6,8 1.8,8 Q0.3,8 0,6.4"
  'K'         => "M0,0 0,8 M4.3,0 0,4.8 M1.4,3.4 4.6,8"
  'L'         => "M0,0 0,8 3.9,8"
  'M'         => "M0,8 0.4,0 3.2,5.8 6,0 6.4,8"
  'N'         => "M0,8 0,0 4.8,8 4.8,0"
  'O'         => "M2.9,0 Q0,0 Q0,8 Q5.8,8 Q5.8,0 2.9,0"
  'P'         => "M0,8 0,0 2,0 Q4.5,0 Q4.5,4.6 2,4.6 0,4.6"
  'Q'         => "M2.9,0 Q0,0 Q0,8 Q5.8,8 Q5.8,0 2.9,0 M3.4,5.6 5.8,8.5"
  'R'         => "M0,8 0,0 2,0 Q4.5,0 Q4.5,4.4 2,4.4 0,4.4 M2.1,4.4 4.7,8"
  'S'         => "M4.2,0.8 Q3.4,0 2.3,0 Q0.2,0 Q0.2,3.3 Q4.5,4.4 Q4.5,8 2.2,8 Q0.8,8 0,6.9"
  'T'         => "M0,0 5,0 M2.5,0 2.5,8"
  'U'         => "M0,0 0,5 Q0,8 Q4.8,8 4.8,5 4.8,0"
  'V'         => "M0,0 2.6,8 5.2,0"
  'W'         => "M0,0 1.8,8 3.8,1.8 5.8,8 7.6,0"
  'X'         => "M0,0 4.8,8 M4.8,0 0,8"
  'Y'         => "M0,0 2.5,4.4 5,0 M2.5,4.4 2.5,8"
  'Z'         => "M0.2,0 4.6,0 0,8 4.8,8"
  'Æ'         => "M0,8 3.6,0 7.6,0 M4,0 4,8 7.7,8 M1.2,5.6 4,5.6 M4,3.9 7,3.9"
  'Ø'         => "M2.9,0 Q0,0 Q0,8 Q5.8,8 Q5.8,0 2.9,0 M5.4,-0.4 0.4,8.4"
  'Ł'         => "M1,0 1,8 4.9,8 M0,4.9 3,3"
  'Đ' or 'Ð'  => "M1,0 1,8 2.5,8 Q6,8 Q6,0 2.5,0 1,0 M0,4 3,4"
  '0'         => "M2.2,0 Q0,0 Q0,8 Q4.4,8 Q4.4,0 2.2,0"
  '1'         => "M0,1.6 2,0 2,8"
  '2'         => "M0.1,1.4 Q0.7,0 2.2,0 Q4.2,0 4.2,2.1 Q4.2,4 0,8 4.4,8"
  '3'         => "M0.2,0.8 Q1,0 2,0 Q4,0 Q4,3.8 1.6,3.8 Q4.3,3.8 Q4.3,8 2,8 Q0.8,8 0,7"
  '4'         => "M3.7,8 3.7,0 0,5.7 5,5.7"
  '5'         => "M4,0 0.6,0 0.3,3.5 Q4.3,2.4 4.3,5.5 Q4.3,8 2,8 Q0.8,8 0,7.1"
  '6'         => "M3.6,0 Q0,0.4 0,5 Q0,8 Q4.4,8 Q4.4,3.4 2.3,3.4 Q0.6,3.4 0,5"
  '7'         => "M0,0 4.4,0 1.5,8"
  '8'         => "M2.2,3.7 Q0.3,3.5 Q0.3,0 Q4.1,0 Q4.1,3.5 Q0,3.9 Q0,8 Q4.4,8 Q4.4,3.9 2.2,3.7"
  '9'         => "M0.8,8 Q4.4,7.6 4.4,3 Q4.4,0 Q0,0 Q0,4.6 2.1,4.6 Q3.8,4.6 4.4,3"
  '.'         => "M0,7.9 0.1,8"
  ','         => "M0.5,7.6 0,9.2"
  '-'         => "M0,4.6 2.4,4.6"
  '\'' or '’' => "M0.4,0 0,2"
  '!'         => "M0.1,0 0.1,5.2 M0,7.9 0.1,8"
  '?'         => "M0,1 Q0.7,0 2,0 Q4,0 Q4,3 Q1.9,4 1.9,5.3 M1.8,7.9 1.9,8"
  '('         => "M1.6,-0.4 Q0,1.6 Q0,6.4 1.6,8.4"
  ')'         => "M0,-0.4 Q1.6,1.6 Q1.6,6.4 0,8.4"
  '&'         => "M5.6,8 Q1,3.6 Q0.8,0 Q3.9,0 Q3.9,2.8 Q0,4.4 Q0,8 2.2,8 Q4.4,8 5.3,4.6"
  else        => none
}

// Combining accents, with x = 0 at the middle of the letter that they go with.
pub table accent(char: Char) -> Str? {
  '\u{300}' => "M-0.8,-3 0.6,-1.9"
  '\u{301}' => "M0.8,-3 -0.6,-1.9"
  '\u{302}' => "M-1.4,-1.8 0,-3 1.4,-1.8"
  '\u{303}' => "M-1.7,-2 Q-0.9,-3.3 Q0.9,-1.5 1.7,-2.8"
  '\u{304}' => "M-1.4,-2.1 1.4,-2.1"
  '\u{306}' => "M-1.4,-3 Q0,-0.9 1.4,-3"
  '\u{307}' => "M0,-2.2 0,-2.1"
  '\u{308}' => "M-1.2,-2.2 -1.2,-2.1 M1.2,-2.2 1.2,-2.1"
  '\u{30A}' => "M0,-1.1 Q-1,-1.1 Q-1,-3 Q1,-3 Q1,-1.1 0,-1.1"
  '\u{30C}' => "M-1.4,-3 0,-1.8 1.4,-3"
  '\u{323}' => "M0,10 0,10.1"
  '\u{327}' => "M0.3,8 Q1.6,10.1 -0.6,10.2"
  '\u{328}' => "M1.8,8 Q0.4,10.1 2.2,10.2"
  else      => none
}
