// The errands that decide what the family keeps, and keeps in mind.
import ../rules/family { Age }
import ../rules/sheets { Paper }
import ./scene { Scene, hears, says }

pub fn toss(paper: Paper, age: Age) -> Scene {
  match paper {
    :birthday => says(
      :calm,
      "throws out an old calendar page without a second look.",
      "Nice to have a free weekend.",
    )
    :poster =>
      says(:calm, "throws out the poster, on grounds of accuracy.", "Nobody is eight hundred.")
    :grandpa => says(
      :shocked,
      "throws out Grandpa's photo. An older one was stuck behind it.",
      "Is that Grandpa? With HAIR?",
      leaves: :band,
    )
    :band =>
      says(:calm, "throws out the Hot Plates, as many nightclubs once did.", "Never heard of them.")
    :lemon_cake => says(:calm, "throws out three generations of baking.", "It's probably online.")
    :binoculars => says(:calm, "throws out the binoculars ad.", "I can't see anyone needing these.")
    :blower => says(:glum, "throws out the leaf blower ad, slowly.", "We could have had it all.")
    :power_bill => says(
      :glad,
      "throws out the electric bill, and feels wonderful.",
      "Why doesn't everyone do this?",
      leaves: :final_notice,
    )
    :final_notice => says(:glad, "throws out the final notice.", "Good. That's the last of those.")
    :plumber => says(
      :calm,
      "throws out the plumber's card. It floats back.",
      "It's more of a water feature.",
      leaves: :plumber,
    )
    :plumber_bill => says(
      :shocked,
      "throws out the plumber's bill. A copy comes out of the faucet.",
      "Oh, he's good.",
      leaves: :plumber_bill,
    )
    :menu => says(
      :glum,
      "throws out the pizza menu. This family eats vegetables now.",
      "I know the number by heart anyway.",
    )
    :kale => says(
      :glad,
      "throws out the kale recipe, to applause from upstairs.",
      "I was only following the note.",
    )
    :dentist => says(:glad, "throws out the dentist's card.", "I have plenty of other teeth.")
    :dragon if age == :adult => says(
      :shocked,
      "throws out Mr. Dragon. The artist sees, and names a price.",
      "I was filing it! In the… art can!",
      leaves: :pony,
    )
    :dragon => says(
      :calm,
      "throws out Mr. Dragon. The studio is moving on.",
      "That was the green period.",
      leaves: :pony,
    )
    :iguana => says(:shocked, "throws out Kevin's photo.", "He's right behind me, isn't he?")
    :dog => says(
      :puzzled,
      "throws out the dog's photo. The dog fetches it.",
      "No, Biscuit. It isn't a game.",
      leaves: :dog,
    )
    :pony => says(
      :glum,
      "throws out the pony drawing. There are forty more.",
      "Who showed them the copier?",
      leaves: :pony,
    )
    :hay_bill =>
      says(:glad, "throws out the hay bill. The pony eats it.", "Finally, she's helping.")
    :volcano => says(:calm, "throws out the science homework.", "Biscuit, you're taking the fall.")
    :slide_show => says(
      :glad,
      "throws out Gerald's invitation, and closes the curtains.",
      "Everyone stay low until Monday.",
    )
    :gerald =>
      says(:shocked, "throws out Gerald's photo, in full view of Gerald.", "Morning, Gerald.")
    :pirates => says(:calm, "throws out the pirate invitation.", "We don't negotiate with pirates.")
    :magician => says(
      :shocked,
      "throws out the magician's card. It's back on the door by lunch.",
      "That IS my card!",
      leaves: :magician,
    )
  }
}

pub fn frame(paper: Paper, age: Age) -> Scene? {
  match paper {
    :poster if age == :adult => says(
      :shocked,
      "frames the poster, steps back to admire it, and reads it.",
      "Eight hundred, ha! …Eighty. SUNDAY.",
      deed: :remembered,
    )
    :poster => says(
      :calm,
      "hangs the poster in the hall, two feet off the floor.",
      "Now they can't miss it.",
    )
    :dragon => says(
      :glad,
      "frames Mr. Dragon, who has been up since last spring.",
      "Hey, there's a fridge back here.",
    )
    :pony =>
      says(:calm, "frames the question, to avoid answering it.", "It's art now. It's rhetorical.")
    :grandpa => says(
      :glad,
      "frames Grandpa's photo. An older one was stuck behind it.",
      "Who's this with the sideburns?",
      deed: :gift(:portrait),
      leaves: :band,
    )
    :band => says(
      :puzzled,
      "frames the Hot Plates. The collars barely fit.",
      "Were the pants meant to do that?",
    )
    :iguana => says(:calm, "hangs Kevin's picture by the front door.", "The insurers insisted.")
    :dog => says(
      :calm,
      "frames the dog, for the matter of the missing ham.",
      "He had motive and opportunity.",
    )
    :gerald => says(
      :puzzled,
      "hangs Gerald where the wedding photo used to be.",
      "His eyes bore you around the room.",
    )
    else => none
  }
}

pub fn remember(paper: Paper, age: Age) -> Scene? {
  match paper {
    :birthday if age == :adult => says(
      :shocked,
      "reads the calendar page, and drops an entire yogurt.",
      "GRANDPA IS EIGHTY ON SUNDAY!",
      deed: :remembered,
    )
    :birthday => says(
      :glum,
      "tells everyone about the birthday. Everyone says “mm-hm”.",
      "Fine. We'll make a poster.",
      leaves: :poster,
    )
    :poster if age == :adult => says(
      :shocked,
      "chuckles at the poster, and then takes off a zero.",
      "Oh no. Oh no no no. SUNDAY.",
      deed: :remembered,
    )
    :poster => says(
      :glum,
      "still hasn't forgotten, and still can't get a word in.",
      "This needs to be higher up.",
    )
    :final_notice =>
      says(:calm, "remembers the final notice, and takes firm action.", "I've found the candles.")
    :power_bill => says(
      :glum,
      "thinks about the electric bill all day, without paying it.",
      "I will never forget you.",
    )
    :dentist => hears(
      :dentist,
      :shocked,
      "remembers the dentist. All of it. Every visit.",
      "You may feel a little pressure.",
    )
    :volcano =>
      says(:shocked, "remembers the volcano, at bedtime.", "Do we own nine pounds of baking soda?")
    :slide_show => says(
      :glum,
      "tries to forget last year's slide show, and now can't.",
      "So many cantilevers.",
      shows: :bridge,
    )
    :pirates => hears(
      :pirate,
      :glad,
      "remembers the pirate party, and turns up a day early.",
      "Arr. I'm in the bath.",
    )
    :dog => hears(
      :dog,
      :shocked,
      "remembers the dog, who is still outside the post office.",
      "(no, take your time)",
    )
    else => none
  }
}
