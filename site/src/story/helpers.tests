import ../rules/helpers { slide }
import ../rules/night { Slide }

// One way to meet every goal.
pub fn perfect_nights() -> List<List<Slide>> {
  [
    [slide(9, 370, 460), slide(4, 400, 260)],
    [slide(9, 510, 330), slide(18, 210, 230)],
    [slide(8, 140, 560), slide(7, 610, 380)],
    [slide(31, 270, 220), slide(13, 570, 280), slide(33, 420, 360)],
    [slide(7, 450, 290), slide(39, 220, 260)],
    [slide(43, 520, 490), slide(7, 490, 270)],
    [],
  ]
}

pub fn idle_nights(count: Size) -> List<List<Slide>> { List.filled(count, List<Slide>()) }
