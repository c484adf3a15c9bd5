// The errands that are done by talking to someone.
import ../rules/family { Age }
import ../rules/sheets { Paper }
import ./scene { Scene, hears, says }

pub fn call(paper: Paper, age: Age) -> Scene? {
  match paper {
    :birthday if age == :adult => hears(
      :grandpa,
      :shocked,
      "dials, reads the rest of the page, and goes pale.",
      "Sunday? Oh, is it? Don't make a fuss.",
      deed: :remembered,
    )
    :birthday => hears(
      :grandpa,
      :puzzled,
      "calls Grandpa to ask if he's really that old.",
      "Shh. Let's see if they notice.",
      leaves: :grandpa,
    )
    :poster if age == :adult => hears(
      :grandpa,
      :shocked,
      "calls Grandpa to share a laugh about the poster.",
      "It's only off by 720, you know.",
      deed: :remembered,
    )
    :poster => hears(
      :grandpa,
      :shocked,
      "calls Grandpa to ask if he remembers the dinosaurs.",
      "Only the later ones.",
    )
    :grandpa if age == :adult => hears(
      :grandpa,
      :calm,
      "calls Grandpa, who dictates a recipe for no reason at all.",
      "Three lemons. Not that I'm hinting.",
      leaves: :lemon_cake,
    )
    :grandpa => hears(
      :grandpa,
      :shocked,
      "calls Grandpa, and asks if he was ever young.",
      "Young? Kid, I had a BAND.",
      leaves: :band,
    )
    :band => hears(
      :band,
      :glad,
      "tries the number on the back. The “him” turns out to be Rosa.",
      "Lou's alive? I'm coming Sunday.",
      deed: :guest(:band),
    )
    :plumber if age == :adult => hears(
      :plumber,
      :glad,
      "calls the plumber, who stops the leak in eleven seconds.",
      "Two-hour minimum.",
      deed: :leak_fixed,
      leaves: :plumber_bill,
    )
    :plumber => hears(
      :plumber,
      :glum,
      "calls the plumber, but only to ask where the goldfish went.",
      "To… a nice big lake, sweetheart.",
    )
    :plumber_bill => hears(
      :plumber,
      :shocked,
      "calls the plumber to discuss the bill.",
      "This call is also two hours.",
    )
    :menu => hears(
      :chef,
      :puzzled,
      "calls Tony, unsure what about. Tony is never unsure.",
      "Six large for Sunday. Done.",
      deed: :dish(:pizza),
    )
    :dentist if age == :adult => hears(
      :dentist,
      :glum,
      "calls the dentist, and lies about flossing.",
      "I can hear the plaque from here.",
    )
    :dentist => says(
      :calm,
      "calls the dentist in a very deep voice.",
      "We have all moved to Peru.",
      shows: :dentist,
    )
    :dragon if age == :adult => says(
      :puzzled,
      "dials the number in the crayon smoke. It's a law firm.",
      "Yes, I'll hold for Mr. Dragon.",
    )
    :dragon =>
      hears(:dragon, :glad, "talks for an hour. The phone isn't switched on.", "No, YOU hang up.")
    :iguana =>
      hears(:iguana, :shocked, "calls Kevin, who comes down from the top of the curtains.", "Hsss.")
    :dog => hears(
      :dog,
      :calm,
      "calls the dog. It's the best conversation of the week.",
      "(heavy breathing)",
    )
    :slide_show => hears(
      :gerald,
      :glum,
      "calls Gerald to say that something has come up.",
      "No problem. I'll describe each slide.",
      leaves: :gerald,
    )
    :gerald => hears(
      :gerald,
      :asleep,
      "calls Gerald, and asks how he is.",
      "…which brings us to March.",
      leaves: :gerald,
    )
    :magician => hears(
      :magician,
      :shocked,
      "calls the magician, who answers from inside the pantry.",
      "Sunday? I already knew.",
      deed: :guest(:magician),
    )
    else => none
  }
}

pub fn invite(paper: Paper, age: Age) -> Scene? {
  match paper {
    :grandpa if age == :adult => hears(
      :grandpa,
      :glad,
      "asks Grandpa to dinner. He opens the door before the knock.",
      "Sunday? I could move some things.",
      deed: :guest(:grandpa),
    )
    :grandpa => hears(
      :grandpa,
      :glad,
      "sends Grandpa an invitation that is mostly glitter.",
      "I'll be there. It's in my soup.",
      deed: :guest(:grandpa),
    )
    :band => hears(
      :band,
      :glad,
      "tracks down the last of the Hot Plates.",
      "He still owes me a dance.",
      deed: :guest(:band),
    )
    :plumber => hears(
      :plumber,
      :glad,
      "asks the plumber to dinner. He weeps, and fixes the leak for free.",
      "Thirty years, and nobody's asked.",
      deed: :guest(:plumber),
    )
    :dentist => hears(
      :dentist,
      :glum,
      "asks the dentist to Sunday dinner.",
      "Lovely. I'll watch you all chew.",
      deed: :guest(:dentist),
    )
    :gerald => hears(
      :gerald,
      :glum,
      "asks Gerald to dinner, hoping that he's busy.",
      "I'll bring the tunnels!",
      deed: :guest(:gerald),
    )
    :magician => hears(
      :magician,
      :puzzled,
      "asks the Great Alonzo to Sunday dinner.",
      "Set places for me and nine doves.",
      deed: :guest(:magician),
    )
    :dragon if age == :adult => says(
      :puzzled,
      "leaves an invitation under the bed, feeling foolish.",
      "Any allergies? Knights?",
    )
    :dragon => hears(
      :dragon,
      :glad,
      "knows exactly where Mr. Dragon lives.",
      "I'll do the candles.",
      deed: :guest(:dragon),
    )
    :iguana => says(
      :calm,
      "sets a place for Kevin, well away from the others.",
      "Do you eat anything but thumbs?",
      shows: :iguana,
      deed: :guest(:iguana),
    )
    :dog => hears(
      :dog,
      :glad,
      "invites the dog, who has attended every dinner from below.",
      "(a CHAIR?)",
      deed: :guest(:dog),
    )
    else => none
  }
}

pub fn accept(paper: Paper, age: Age) -> Scene? {
  match paper {
    :slide_show if age == :adult => hears(
      :gerald,
      :asleep,
      "says yes to Gerald's nine hundred slides of bridges.",
      "And here it is from the other end.",
      leaves: :gerald,
    )
    :slide_show => hears(
      :gerald,
      :glad,
      "goes to the slide show, and asks “why?” after every bridge.",
      "Please. I'd like to go to bed.",
      leaves: :gerald,
    )
    :pirates if age == :adult => hears(
      :pirate,
      :glum,
      "attends a seventh birthday party, alone, from the office.",
      "The big one walks the plank.",
      leaves: :magician,
    )
    :pirates => hears(
      :pirate,
      :glad,
      "goes to the pirate party, and comes home with plunder.",
      "We tied up the magician!",
      leaves: :magician,
    )
    :pony if age == :adult => says(
      :shocked,
      "says yes without reading to the end of the question.",
      "I said yes to WHAT?",
      shows: :pony,
      deed: :guest(:pony),
      leaves: :hay_bill,
    )
    :pony => says(
      :glum,
      "approves the pony. The ruling is overturned on appeal.",
      "But it was in WRITING.",
    )
    :blower => says(
      :puzzled,
      "says yes to a salesman, who hadn't finished saying hello.",
      "We don't even have a tree.",
      shows: :blower,
      deed: :gift(:blower),
    )
    :dentist => hears(
      :dentist,
      :shocked,
      "says yes to everything that the dentist suggests.",
      "Nurse, tell the boatyard it's on.",
    )
    else => none
  }
}
