// Animals and props. Each stands on the bottom of a box that's 100 on each side, and is a list of
// outlines with their colors, from the back to the front.

pub type Drawing = List<(Literal, Literal)>

const white: Literal = "#fffdf7"
const dark: Literal = "#2d2a3e"
const plate: Literal = "M4 93H96L88 100H12Z"

pub fn dog(coat: Literal) -> Drawing {
  [
    ("M70 92Q92 90 92 66 82 82 68 82Z", coat),
    ("M26 100C24 72 34 56 50 56S76 72 74 100ZM43 100V82M57 100V82", coat),
    ("M35 60H65V70Q50 77 35 70Z", "#e8554e"),
    ("M50 18C22 18 22 68 50 68S78 18 50 18Z", coat),
    ("M37 21C18 16 10 52 21 54S33 34 37 21M63 21C82 16 90 52 79 54S67 34 63 21", "#7a4527"),
    ("M45 57V64Q50 71 55 64V57Z", "#f27b8c"),
    ("M50 44C32 44 36 66 50 56 64 66 68 44 50 44Z", white),
    ("M45 45H55L50 52ZM41 35a1.5 2 0 1 0 .1 0M59 35a1.5 2 0 1 0 .1 0", dark),
  ]
}

pub const iguana: Drawing = [
  ("M30 60 35 49 41 60 48 51 53 63 61 57 64 69 72 66 71 78Z", "#f59f2f"),
  (
    "M4 68Q8 52 28 56C60 58 66 80 82 80Q94 78 90 54 106 92 72 92L76 100H62L58 91H40L36 100H22L29 84Q8 80 4 68Z",
    "#8cc152",
  ),
  ("M19 60a4 4 0 1 0 .1 0", white),
  ("M6 71 22 73M18 64v1M13 58l12 3", "none"),
]

pub const pony: Drawing = [
  ("M82 56Q102 54 96 88 86 78 82 56Z", "#f27bb0"),
  (
    "M5 40 22 17 24 6 32 16Q46 26 48 50H72Q88 52 86 72V100H75L72 80H48L45 100H34L30 46 14 52Q4 50 5 40Z",
    "#dba56b",
  ),
  ("M24 16C48 4 60 34 56 52L47 45 44 48 40 32Q34 22 24 24Z", "#f27bb0"),
  ("M23 29a1.5 2 0 1 0 .1 0M10 41v1M34 95H45V100H34ZM75 95H86V100H75Z", dark),
]

pub const dragon: Drawing = [
  ("M58 58Q64 22 96 24 86 34 92 44 80 44 80 58Z", "#ad7be0"),
  ("M36 17 40 4 46 17 56 10 55 26 64 26 58 40Z", "#ffd23f"),
  (
    "M17 28 32 22C46 6 62 24 56 48Q74 60 76 84 90 86 98 68 100 100 70 100H30Q22 70 38 46L18 44Q12 36 17 28Z",
    "#52b069",
  ),
  ("M38 56Q26 78 34 100H52Q58 72 38 56ZM33 74H50M32 86H53", "#d8ee9a"),
  ("M16 40Q0 40-6 52L2 52-2 66 8 59 11 66Q20 54 16 40Z", "#f5822f"),
  ("M41 26a1.5 2 0 1 0 .1 0M22 32v1M19 39H36", dark),
]

pub fn cake(sponge: Literal, icing: Literal) -> Drawing {
  [
    ("M16 56H84V93H16ZM16 80H84", sponge),
    (
      "M14 56Q14 48 24 48H76Q86 48 86 56V64Q80 74 74 64 68 76 62 64 56 72 50 64 44 76 38 64 32 72 26 64 20 74 14 64Z",
      icing,
    ),
    ("M30 48V32H35V48ZM48 48V28H53V48ZM66 48V32H71V48Z", "#7fb8d8"),
    ("M32 18q8 10 .5 11t-.5-11M50 14q8 10 .5 11t-.5-11M68 18q8 10 .5 11t-.5-11", "#ffb02f"),
    (plate, white),
  ]
}

pub const kale: Drawing = [
  ("M16 93V70C6 46 94 46 84 70V93Z", "#5d7f3f"),
  ("M50 54C28 52 32 32 44 38 46 24 62 28 60 40 74 38 70 54 50 54Z", "#8cc152"),
  ("M30 64l6 8M48 63l6 8M66 64l6 8M28 84h1M46 82h1M68 85h1", "none"),
  (plate, white),
]

pub const pizza: Drawing = [
  ("M16 28Q50 12 84 28L50 100Z", "#ffd96a"),
  ("M12 22Q50 2 88 22 90 30 83 33 50 17 17 33 10 30 12 22Z", "#d9924a"),
  ("M38 35a7 7 0 1 0 .1 0M61 39a6 6 0 1 0 .1 0M49 61a6 6 0 1 0 .1 0", "#d9534a"),
]

pub const volcano: Drawing = [
  ("M4 100Q30 78 38 40H62Q70 78 96 100Z", "#96705a"),
  (
    "M38 40 24 16 42 28 49 6 57 28 76 14 62 40 68 64Q60 70 57 58 54 82 47 72L44 56Q38 66 32 60Z",
    "#f5622f",
  ),
  ("M45 40 49 26 55 40Z", "#ffd23f"),
]

pub fn binoculars(body: Literal, lens: Literal) -> Drawing {
  [
    ("M40 48H60V62H40Z", body),
    ("M8 78 20 30H40L46 78ZM54 78 60 30H80L92 78Z", body),
    ("M27 60a20 20 0 1 0 .1 0M73 60a20 20 0 1 0 .1 0", body),
    ("M27 66a14 14 0 1 0 .1 0M73 66a14 14 0 1 0 .1 0", lens),
  ]
}

pub const blower: Drawing = [
  ("M56 66 16 76V88L58 86Z", "#6c7480"),
  ("M58 58Q58 36 78 38T92 64L86 62Q88 46 77 45T65 58Z", dark),
  ("M74 54a23 23 0 1 0 .1 0", "#f5822f"),
  ("M74 67a10 10 0 1 0 .1 0", white),
  ("M6 62Q2 40 26 36 28 58 6 62L18 46", "#8cc152"),
  ("M10 76 2 72M9 83H0M10 90 2 94", "none"),
]

pub const hobby_horse: Drawing = [
  ("M48 40H55V100H48Z", "#d9924a"),
  ("M34 22 34 4 46 18M58 18 70 4 69 22", "#f27bb0"),
  ("M22 58C20 4 82 4 80 58L72 50 67 62 59 52 51 64 44 52 36 62 31 50Z", "#e4e0d4"),
  ("M42 32a2 2 0 1 0 .1 0M60 30a3 3 0 1 0 .1 0", dark),
]

pub const picture_frame: Drawing = [
  ("M10 8H90V100H10Z", "#d6a03c"), ("M19 17H81V91H19Z", "#a9d6e5"),
]

pub const balloons: Drawing = [
  ("M24 64 50 100 52 52M78 66 50 100", "none"),
  ("M24 66C-4 48 8 22 24 22S52 48 24 66Z", "#e8554e"),
  ("M78 68C50 50 62 24 78 24S106 50 78 68Z", "#4a94e0"),
  ("M52 54C22 34 36 8 52 8S82 34 52 54Z", "#ffd23f"),
]

pub const bulb: Drawing = [
  ("M39 78H61V93L55 100H45L39 93ZM39 86H61", "#b4bfc7"),
  ("M39 78C38 64 24 60 24 44 24 10 76 10 76 44 76 60 62 64 61 78Z", "#ffe04f"),
  ("M46 76 42 50 50 56 58 50 54 76M8 42H15M85 42H92M17 14 23 20M83 14 77 20", "none"),
]

pub const faucet: Drawing = [
  ("M52 22H60V40H52ZM40 14H72V23H40Z", "#e8554e"),
  ("M88 38H42Q20 38 20 64H38Q38 56 46 56H88ZM84 30H93V64H84Z", "#b4bfc7"),
  ("M29 72C10 98 48 98 29 72Z", "#6cc0f0"),
]

pub const hay: Drawing = [
  ("M8 56 2 46 18 50 30 42H88L98 36 94 50V88L80 100H8Z", "#f0cc5a"),
  (
    "M8 56H80V100M80 56 92 44M28 100V56L42 42M58 100V56L72 42M14 70h8M36 80h14M38 66h10M64 88h9",
    "none",
  ),
]

pub const tooth: Drawing = [
  (
    "M50 28C14 8 14 56 26 68 28 108 42 106 45 80Q50 70 55 80C58 106 72 108 74 68 86 56 86 8 50 28Z",
    "#fff",
  ),
  ("M39 44v4M61 44v4M42 56q8 8 16 0M90 10v14M83 17h14", "none"),
]

pub const bridge: Drawing = [
  ("M0 86Q12 80 25 86T50 86 75 86 100 86V100H0Z", "#6cc0f0"),
  ("M0 64Q18 56 25 30 50 78 75 30 82 56 100 64M38 48V66M50 54V66M62 48V66", "none"),
  ("M21 26H29V92H21ZM71 26H79V92H71ZM0 66H100V73H0Z", "#d9534a"),
]

pub const piggy_bank: Drawing = [
  ("M54 22a9 9 0 1 0 .1 0", "#ffd23f"),
  (
    "M8 62H17Q20 54 26 50L24 38 38 45C94 30 102 80 78 92V100H66L64 94H44L42 100H30V90Q20 86 17 78H8Z",
    "#f7a8c0",
  ),
  ("M29 61v3M46 50H62M89 64q10-2 6-10", "none"),
]
