import ./geometry { Area }
import ./pin { Pin }

pub type Age = adult | child

// Each person sees one band of the door, from `top` to `bottom`. They come to it in this order.
pub table Reader | title: Str | age: Age | top: Int | bottom: Int {
  dad            | "Dad"      | :adult   | 0        | 260
  mom            | "Mom"      | :adult   | 170      | 440
  josie          | "Josie"    | :child   | 350      | 620
  pip            | "Pip"      | :child   | 530      | 780
}

// The order of the table is tallest first.
pub proof fn taller_people_come_first(first: Reader, second: Reader) {
  claim (Int(first) < Int(second)) == (first.top < second.top)
}

// Writing that's only partly in view doesn't count.
pub fn Reader.has_in_view(self, writing: Area) -> Bool {
  @top <= writing.top and writing.bottom <= @bottom
}

// The first person to come to the door who has this writing in view.
pub fn first_to_see(writing: Area) -> Reader? {
  Reader.all.first_where(reader => reader.has_in_view(writing))
}

// The bands overlap enough that words can't fall between two people.
pub proof fn someone_has_every_sheet_in_view(pin: Pin) {
  require pin.is_within_door()
  claim any reader: Reader { reader.has_in_view(pin.writing()) }
}
