// Everything that can hang on the door: notes, which each have a verb, and the papers that they
// might be about. In the writing, a slash starts the second line.

// An errand always uses up its note. `takes_paper` says whether the paper comes down too.
pub table Verb | writing: Str     | takes_paper: Bool {
  call         | "Call/him"       | false
  toss         | "Throw/this out" | true
  pay          | "Pay/this"       | true
  buy          | "Buy/one"        | true
  make         | "Make/this"      | true
  invite       | "Ask to/dinner"  | false
  frame        | "Frame/this"     | true
  accept       | "Say/yes"        | true
  remember     | "Don't/forget!"  | false
}

pub table Stock | width: Size | height: Size {
  note          | 112         | 84
  bill          | 124         | 124
  card          | 132         | 120
  clipping      | 128         | 124
  drawing       | 156         | 144
  invitation    | 140         | 122
  leaf          | 124         | 116
  photo         | 124         | 140
}

pub table Paper | stock: Stock | title: Str              | writing: Str {
  birthday      | :leaf        | "the calendar page"     | "Grandpa 80/on Sunday!"
  poster        | :drawing     | "the birthday poster"   | "Grampa is/800 on Sunday"
  grandpa       | :photo       | "Grandpa's photo"       | "Grandpa/Lou"
  band          | :photo       | "the old band photo"    | "The Hot/Plates '69"
  lemon_cake    | :card        | "Nana's recipe"         | "Nana's/lemon cake"
  binoculars    | :clipping    | "the binoculars ad"     | "Binoculars/half price"
  blower        | :clipping    | "the leaf blower ad"    | "Leaf Lord/9000"
  power_bill    | :bill        | "the electric bill"     | "Electric/$84 due"
  final_notice  | :bill        | "the final notice"      | "Electric:/last chance"
  plumber       | :card        | "the plumber's card"    | "Gus fixes/leaks"
  plumber_bill  | :bill        | "the plumber's bill"    | "One washer/$212"
  menu          | :clipping    | "the pizza menu"        | "Tony's/pizza"
  kale          | :card        | "the kale recipe"       | "Festive/kale loaf"
  dentist       | :card        | "the dentist's card"    | "Dr. Payne/checkup due"
  dragon        | :drawing     | "the dragon drawing"    | "My frend/Mr. Dragon"
  iguana        | :photo       | "the iguana's photo"    | "Kevin/(he bites)"
  dog           | :photo       | "the dog's photo"       | "Biscuit,/good boy"
  pony          | :drawing     | "the pony drawing"      | "Can we get/a pony?"
  hay_bill      | :bill        | "the hay bill"          | "Hay, 1 ton/$340"
  volcano       | :leaf        | "the science homework"  | "Volcano/due Friday"
  slide_show    | :invitation  | "Gerald's invitation"   | "Gerald's/slide show"
  gerald        | :photo       | "Gerald's photo"        | "Your pal/Gerald"
  pirates       | :invitation  | "the pirate invitation" | "Max's pirate/party"
  magician      | :card        | "the magician's card"   | "The Great/Alonzo"
}

pub table makes_sense(verb: Verb, paper: Paper) -> Bool {
  :toss     | _                                    => true
  :call     | :birthday or :poster or :grandpa or :band or :plumber or :plumber_bill => true
  :call     | :menu or :dentist or :dragon or :iguana or :dog => true
  :call     | :slide_show or :gerald or :magician  => true
  :pay      | :power_bill or :final_notice or :plumber_bill or :hay_bill => true
  :pay      | :dentist or :magician                => true
  :buy      | :binoculars or :blower or :menu or :lemon_cake => true
  :buy      | :dragon or :dog or :pony or :volcano => true
  :make     | :lemon_cake or :kale or :menu or :volcano or :binoculars or :dragon or :pony => true
  :invite   | :grandpa or :band or :plumber or :dentist or :gerald or :magician => true
  :invite   | :dragon or :iguana or :dog           => true
  :frame    | :poster or :dragon or :pony or :grandpa or :band or :iguana or :dog or :gerald => true
  :accept   | :slide_show or :pirates or :pony or :blower or :dentist => true
  :remember | :birthday or :poster or :power_bill or :final_notice => true
  :remember | :dentist or :volcano or :slide_show or :pirates or :dog => true
  _         | _                                    => false
}

// Whoever wrote a note may have had a paper in mind. Its reader has no way to know.
pub data Note { verb: Verb, meant_for: Paper? = none }

pub type Sheet = note(Note) | paper(Paper)

pub fn Sheet.as_paper(self) -> Paper? {
  if self is :paper(paper) { paper } else { none }
}

pub fn Sheet.stock(self) -> Stock {
  match self {
    :note(_) => :note
    :paper(paper) => paper.stock
  }
}

pub fn Sheet.writing(self) -> Text {
  match self {
    :note(note) => note.verb.writing
    :paper(paper) => paper.writing
  }
}

// Every letter takes up this percentage of its height.
pub const letter_width_percent = 83

pub fn Sheet.letter_height(self) -> Int {
  if self is :note(_) { 15 } else { 13 }
}

// The width of the longer line, before it's squeezed to fit the sheet.
pub fn Sheet.writing_width(self) -> Int {
  writing = @writing()
  (first, second) = writing.cut('/')
  max(first.size, second?.size else 0) * @letter_height() * letter_width_percent / 100
}

pub fn Verb.words(self) -> Text { @writing.replace("/", " ") }

pub fn Sheet.title(self) -> Text {
  match self {
    :note(note) => "“{note.verb.words()}”"
    :paper(paper) => paper.title
  }
}
