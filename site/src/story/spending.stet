// The errands that cost money, or flour.
import ../rules/family { Age }
import ../rules/sheets { Paper }
import ./scene { Scene, hears, says }

pub fn pay(paper: Paper, age: Age) -> Scene? {
  match paper {
    :power_bill if age == :adult => says(
      :calm,
      "pays the electric bill, then tours the house turning things off.",
      "Is this a home or a lighthouse?",
      shows: :bulb,
      deed: :power_paid,
    )
    :power_bill => says(
      :glad,
      "mails the electric company 62 cents and a good rock.",
      "Keep the change.",
      shows: :piggy_bank,
      leaves: :final_notice,
    )
    :final_notice if age == :adult => says(
      :shocked,
      "pays the final notice with four minutes to spare.",
      "Was there a FIRST notice?",
      shows: :bulb,
      deed: :power_paid,
    )
    :final_notice => says(
      :glum,
      "sends the electric company the very best rock.",
      "They drive a hard bargain.",
      shows: :piggy_bank,
      leaves: :final_notice,
    )
    :plumber_bill if age == :adult => says(
      :glum,
      "pays $212 for one washer, and goes to look at it.",
      "It is a nice washer.",
      shows: :faucet,
    )
    :plumber_bill => hears(
      :plumber,
      :glad,
      "settles the plumber's bill in trading cards.",
      "A shiny one? Now I owe YOU.",
    )
    :hay_bill => hears(
      :pony,
      :glum,
      "pays for a ton of hay. That was breakfast.",
      "(and lunch?)",
      leaves: :hay_bill,
    )
    :dentist if age == :adult => hears(
      :dentist,
      :glad,
      "pays the dentist without going. Everyone prefers this.",
      "Same again in six months?",
    )
    :dentist => says(
      :calm,
      "pays the dentist with a tooth.",
      "I'm told these go for a dollar.",
      shows: :tooth,
    )
    :magician => hears(
      :magician,
      :puzzled,
      "pays the magician. The money vanishes.",
      "For the rest of the trick: Sunday.",
      deed: :guest(:magician),
    )
    else => none
  }
}

pub fn buy(paper: Paper, age: Age) -> Scene? {
  match paper {
    :binoculars if age == :adult => says(
      :glad,
      "buys binoculars. Grandpa has been feeding a weathervane.",
      "I know who could use these.",
      shows: :binoculars,
      deed: :gift(:binoculars),
    )
    :binoculars => says(
      :glum,
      "is $59 short of the binoculars, and brings the ad home again.",
      "How much for just one ocular?",
      shows: :piggy_bank,
      leaves: :binoculars,
    )
    :blower => says(
      :glad,
      "buys the Leaf Lord 9000. The leaf is now in Ohio.",
      "WHAT? I SAID IT'S VERY QUIET!",
      shows: :blower,
      deed: :gift(:blower),
    )
    :menu => says(
      :shocked,
      "buys one pizza. It has to come in through the garage.",
      "This will last until Sunday.",
      shows: :pizza,
      deed: :dish(:pizza),
    )
    :lemon_cake => says(
      :calm,
      "buys the nearest thing to Nana's cake that the store has.",
      "We can scrape off “Linda”.",
      shows: :store_cake,
      deed: :dish(:store_cake),
    )
    :dragon => says(
      :puzzled,
      "shows the drawing at the pet store. They do their best.",
      "When do the wings come in?",
      shows: :iguana,
      leaves: :iguana,
    )
    :dog => says(
      :puzzled,
      "buys another dog, as instructed.",
      "I guess it's good to have a spare.",
      shows: :puppy,
      deed: :gift(:puppy),
      leaves: :dog,
    )
    :pony if age == :adult => says(
      :glum,
      "picks up milk, eggs and a pony.",
      "It was on the list.",
      shows: :pony,
      deed: :guest(:pony),
      leaves: :hay_bill,
    )
    :pony => says(
      :glad,
      "finds that the tablet remembers Mom's card.",
      "Free shipping!",
      shows: :pony,
      deed: :guest(:pony),
      leaves: :hay_bill,
    )
    :volcano => says(
      :shocked,
      "bids on a volcano, assuming that it's a model.",
      "What do you mean, “in Iceland”?",
      shows: :volcano,
      deed: :gift(:volcano),
    )
    else => none
  }
}

pub fn make(paper: Paper, age: Age) -> Scene? {
  match paper {
    :lemon_cake if age == :adult => says(
      :glad,
      "bakes Nana's lemon cake. The house smells like 1985.",
      "It's just lemon in my eye.",
      shows: :lemon_cake,
      deed: :dish(:lemon_cake),
    )
    :lemon_cake => says(
      :glad,
      "bakes Nana's cake with whatever is on the low shelf.",
      "Salt is just spicy sugar.",
      shows: :salt_cake,
      deed: :dish(:salt_cake),
      leaves: :lemon_cake,
    )
    :kale if age == :adult => says(
      :glum,
      "makes the kale loaf. A pizza menu quietly appears.",
      "It'll keep. It may outlive us.",
      shows: :kale,
      deed: :dish(:kale),
      leaves: :menu,
    )
    :kale => says(
      :calm,
      "makes the kale loaf out of lawn. Nobody can tell.",
      "It's locally grown.",
      shows: :kale,
      deed: :dish(:kale),
    )
    :menu => says(
      :glad,
      "makes two pizzas from scratch. One is still on the ceiling.",
      "It comes down when it's ready.",
      shows: :pizza,
      deed: :dish(:pizza),
    )
    :volcano if age == :adult => says(
      :shocked,
      "stays up until three doing fourth-grade science.",
      "What do you mean, B minus?",
      shows: :volcano,
      deed: :dish(:volcano),
    )
    :volcano => says(
      :glad,
      "builds a volcano on the dinner table. It won't come off.",
      "It's only dormant.",
      shows: :volcano,
      deed: :dish(:volcano),
    )
    :binoculars => says(
      :glad,
      "makes binoculars out of two cardboard tubes.",
      "Everything looks just as far!",
      shows: :tubes,
      deed: :gift(:tubes),
    )
    :dragon => says(
      :puzzled,
      "takes the drawing for a serving suggestion.",
      "It doesn't say how long to bake him.",
      shows: :dragon_cake,
      deed: :dish(:dragon_cake),
    )
    :pony => says(
      :calm,
      "makes a pony out of the mop.",
      "Her name is Damp.",
      shows: :hobby_horse,
      deed: :gift(:hobby_horse),
    )
    else => none
  }
}
