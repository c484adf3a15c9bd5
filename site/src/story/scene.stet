// What comes of an errand: one panel of the comic, and perhaps something that lasts.
import ../rules/sheets { Paper }

// Everyone and everything that the story can show, apart from the family.
pub table Figure | title: Str {
  grandpa        | "Grandpa"
  band           | "Rosa from the Hot Plates"
  plumber        | "Gus the plumber"
  dentist        | "Dr. Payne"
  gerald         | "Gerald"
  magician       | "the Great Alonzo"
  chef           | "Tony"
  pirate         | "Max"
  dog            | "Biscuit"
  puppy          | "a spare dog"
  iguana         | "Kevin the iguana"
  pony           | "a pony"
  dragon         | "Mr. Dragon"
  lemon_cake     | "Nana's lemon cake"
  salt_cake      | "a salt cake"
  store_cake     | "Linda's retirement cake"
  dragon_cake    | "a dragon cake"
  kale           | "kale loaf"
  pizza          | "pizza"
  volcano        | "a volcano"
  binoculars     | "binoculars"
  tubes          | "cardboard binoculars"
  blower         | "a leaf blower"
  hobby_horse    | "a mop with ears"
  portrait       | "a picture of himself"
  balloons       | "balloons"
  bulb           | "a light bulb"
  faucet         | "a faucet"
  hay            | "hay"
  tooth          | "a tooth"
  bridge         | "a bridge"
  piggy_bank     | "a piggy bank"
}

pub type Mood = glad | calm | puzzled | shocked | glum | asleep

// Something that will still matter on Sunday evening.
pub type Deed = remembered | guest(Figure) | dish(Figure) | gift(Figure) | leak_fixed | power_paid

pub data Scene {
  mood: Mood,
  // This follows the reader's name.
  caption: Text,
  line: Text,
  // Whether the line is spoken to the reader, and not by them.
  is_reply: Bool,
  // With no figure, the panel shows the paper itself.
  shows: Figure?,
  deed: Deed?,
  // The clutter that the errand brings home.
  leaves: Paper?,
}

// A scene in which the reader speaks.
pub fn says(
  mood: Mood,
  caption: Str,
  line: Str,
  shows: Figure? = none,
  deed: Deed? = none,
  leaves: Paper? = none,
) -> Scene {
  Scene { mood, caption, line, is_reply: false, shows, deed, leaves }
}

// A scene in which the reader is spoken to.
pub fn hears(
  speaker: Figure,
  mood: Mood,
  caption: Str,
  line: Str,
  deed: Deed? = none,
  leaves: Paper? = none,
) -> Scene {
  Scene { mood, caption, line, is_reply: true, shows: speaker, deed, leaves }
}
