import ./geometry { Area }
import ./pin { Pin }

pub type Age = adult | child

pub table Reader | title: Str | age: Age {
  dad            | "Dad"      | :adult
  mom            | "Mom"      | :adult
  josie          | "Josie"    | :child
  pip            | "Pip"      | :child
}

// How the family stands on one morning.
pub type Household = usual | mom_away | pip_on_stool

// The heights that one person sees when they're at the door.
pub data Band { top: Int, bottom: Int }

pub fn Band.middle(self) -> Int { (@top + @bottom) / 2 }

pub fn Household.is_home(self, reader: Reader) -> Bool {
  not (self == :mom_away and reader == :mom)
}

pub fn Household.is_on_stool(self, reader: Reader) -> Bool {
  self == :pip_on_stool and reader == :pip
}

pub fn Household.band(self, reader: Reader) -> Band {
  match reader {
    :dad => Band { top: 0, bottom: 260 }
    :mom => Band { top: 170, bottom: 440 }
    :josie => Band { top: 350, bottom: 620 }
    :pip if @is_on_stool(reader) => Band { top: 90, bottom: 340 }
    :pip => Band { top: 530, bottom: 780 }
  }
}

// The order in which people come to the door, if they're home.
pub fn Household.tallest_first(self) -> [Reader; 4] {
  claim every reader: Reader { result.has(reader) }
  claim every i in 1..result.size { @band(result[i - 1]).top < @band(result[i]).top }

  if self == :pip_on_stool { [:dad, :pip, :mom, :josie] } else { [:dad, :mom, :josie, :pip] }
}

// Writing that's only partly in view doesn't count.
pub fn Household.sees(self, reader: Reader, writing: Area) -> Bool {
  band = @band(reader)
  @is_home(reader) and band.top <= writing.top and writing.bottom <= band.bottom
}

// The first person to come to the door who has this writing in view.
pub fn Household.first_to_see(self, writing: Area) -> Reader? {
  claim (result is none) == every reader: Reader { not @sees(reader, writing) }

  @tallest_first().first_where(reader => @sees(reader, writing))
}

// The usual bands overlap enough that words can't fall between two people.
pub proof fn someone_has_every_sheet_in_view(pin: Pin) {
  require pin.is_within_door()
  claim any reader: Reader { Household.usual.sees(reader, pin.writing()) }
}

// When Mom is away she sees nothing. On his stool, Pip sees from 90 to 340. Neither changes what
// anyone else sees.
pub proof fn a_twist_changes_one_view(reader: Reader, writing: Area) {
  spec as_usual = Household.usual.sees(reader, writing)
  claim Household.mom_away.sees(reader, writing) == (reader != :mom and as_usual)
  claim Household.pip_on_stool.sees(reader, writing)
    == if reader == :pip { writing.top >= 90 and writing.bottom <= 340 } else { as_usual }
}
