// Handwriting that's drawn stroke by stroke. The rules depend on where the words are, so they
// can't be left to whichever fonts a device has.
import ../rules/sheets { letter_width_percent }

// A letter is 6 wide and 10 high, and the next one starts this far along.
const advance = F64(letter_width_percent) / 10.0
pub const pen_width = 1.45

// `x` is the middle of the line, and `y` is its top. A line that's too long is squeezed to fit.
pub view Lettering(text: Str, x: F64, y: F64, height: F64, max_width: F64 = 1000.0) {
  natural = F64(text.size) * advance
  width = min(natural * height / 10.0, max_width)

  <g
    class="lettering"
    transform="translate({x - width / 2.0} {y}) scale({width / natural} {height / 10.0})"
  >
    for i, letter in text.upper_ascii().bytes key i {
      wobble = F64((i * 5 + Int(letter)) % 7 - 3)
      <path
        d={strokes(letter)}
        stroke-width={pen_width}
        transform="translate({F64(i) * advance + 1.1} {wobble * 0.1}) rotate({wobble * 1.2} 3 5)"
      />
    }
  </g>
}

pub table strokes(letter: u8) -> Str {
  'A'  => "M0 10 3 0 6 10M1 7 5 6.6"
  'B'  => "M.5 10V0C6.5 0 6.5 4.5 1.5 4.7 7.5 4.7 7.5 10 .5 10"
  'C'  => "M5.8 1C-1.5-3-2 13 6 9"
  'D'  => "M.5 0V10C8 10 8 0 .5 0"
  'E'  => "M5.5 0H.5V10H5.8M.5 5 4.5 4.7"
  'F'  => "M5.8 0H.8V10M.8 5 4.8 4.7"
  'G'  => "M5.5.8C-1-2.5-1.5 10.5 3.3 10Q6 9.7 6 5.6H3.3"
  'H'  => "M.5 0V10M5.5 0V10M.5 5.2 5.5 4.8"
  'I'  => "M3 0V10M1 0H5M1 10H5"
  'J'  => "M5 0V7C5 11 .5 11 .3 7.5"
  'K'  => "M.6 0V10M5.5 0 .6 5.5M2.2 4 6 10"
  'L'  => "M.8 0V10H5.8"
  'M'  => "M0 10 .4 0 3 6.5 5.6 0 6 10"
  'N'  => "M.4 10V0L5.6 10V0"
  'O'  => "M3 0C-1 0-1 10 3 10S7 0 3 0"
  'P'  => "M.6 10V0C7.5-.3 7.5 6 .6 5.8"
  'Q'  => "M3 0C-1 0-1 10 3 10S7 0 3 0M3.5 7 6.3 10.3"
  'R'  => "M.6 10V0C7-.3 7.3 5.3 1.3 5.3L6 10"
  'S'  => "M5.4.8C1-1.7-2 3.3 3 4.9S5 11.7.3 9"
  'T'  => "M0 .2 6 0M3 .2V10"
  'U'  => "M.3 0V6C.3 11.3 5.7 11.3 5.7 6V0"
  'V'  => "M0 0 3 10 6 0"
  'W'  => "M-.3 0 1.2 10 3 3.5 4.8 10 6.3 0"
  'X'  => "M.3 0 5.7 10M5.7 0 .3 10"
  'Y'  => "M0 0 3 5.3 6 0M3 5.3V10"
  'Z'  => "M.4 0H5.6L.4 10H5.8"
  '0'  => "M3 0C-.5 0-.5 10 3 10S6.5 0 3 0"
  '1'  => "M1.3 2 3.5 0V10"
  '2'  => "M.5 2C2-2 10 .5.5 10H5.8"
  '3'  => "M.6 1C6-2 7 4 2.5 4.7 8 5 6 12 .4 9.2"
  '4'  => "M4.5 10V0L0 7H6"
  '5'  => "M5.4 0H1.2L.7 4.4C8 2.5 7 12.3.4 9.4"
  '6'  => "M4.8 0C-1 2-.8 10 3.1 10 7 10 6.5 2 .6 6"
  '7'  => "M.3 0H5.7L2.2 10"
  '8'  => "M3 4.7C-1 3 .5 0 3 0S7 3 3 4.7C-1.5 6.5 0 10 3 10S7.5 6.5 3 4.7"
  '9'  => "M1.2 10C7 8 6.8 0 2.9 0-1 0-.5 8 5.4 4"
  '$'  => "M5.3 1.8C1-.5-1.5 3.8 3 5S5 10.5.5 8.2M3-.5V10.5"
  '!'  => "M3 0V6.5M3 9.8V10"
  '?'  => "M.6 1.7C3-2.5 8.5 2 3 5V6.7M3 9.8V10"
  '\'' => "M3.4 0 2.7 3"
  '.'  => "M2 9.8V10"
  ','  => "M2.4 9 1.5 11"
  ':'  => "M2.5 3V3.2M2.5 8.8V9"
  '('  => "M5 0Q1.5 5 5 10"
  ')'  => "M1 0Q4.5 5 1 10"
  else => ""
}
