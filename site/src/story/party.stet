// What the week's errands add up to on Sunday evening.
import json { Json }
import ./scene { Deed, Figure }

pub table Goal | title: Str              | hint: Str {
  remembered   | "A grown-up remembers"  | "A grown-up needs it beside “Don't forget!” or “Call him”."
  invited      | "Grandpa is asked over" | "Get “Ask to dinner” next to his photo. That note turns up late in the week, so keep the photo safe."
  cake         | "The cake he misses"    | "He'd give the recipe to a grown-up who called him. Then a grown-up has to make it."
  present      | "A present he'd use"    | "He watches birds, badly. A grown-up could buy what he needs, or anyone could make it."
  friend       | "An old friend"         | "He only tells children about his band. Once its photo turns up, someone should get in touch."
  lights       | "The lights stay on"    | "A grown-up has to pay the electric bill."
  dry_floor    | "The floor stays dry"   | "The sink is leaking. A grown-up should call the plumber."
}

pub table Ending | title: Str               | story: Str {
  perfect        | "The best one yet"       | "Grandpa eats three slices, dances with Rosa, and finds out that the heron he's been feeding is a weathervane. Everyone agrees that it all came down to good planning. You let them think so."
  party          | "Happy birthday, Lou"    | "They remembered, and he came. It may not be the party that anyone meant to throw, but Grandpa says that he told them not to make a fuss, and then has to go and look at the garden for a minute."
  accident       | "A birthday by accident" | "Nobody knows that it's his birthday. But he was asked over, and there's that cake, and he's so moved that he makes a speech. Halfway through it, Mom and Dad slowly put down their forks."
  dinner         | "Just Sunday dinner"     | "Grandpa wears a tie, and nobody asks why. At the door he says that it's been a lovely ordinary day. It comes to Mom on Tuesday, on the freeway."
  no_grandpa     | "Surprise!"              | "Everyone hides behind the sofa at six. At half past eight, Josie asks who told Grandpa to come. They sing to him over the phone."
  forgotten      | "Nobody remembered"      | "Across town, Grandpa puts a candle in a muffin and keeps the phone where he can reach it. They're very busy, he tells the cat. They have so much on that fridge."
}

Ending is Json

pub type Party { deeds: List<Deed> = [] }

pub fn Party.new() -> Party { Party {} }

pub fn Party.add(edit self, deed: Deed) {
  if not @deeds.has(deed) { @deeds.push(deed) }
}

pub fn Party.has(self, goal: Goal) -> Bool {
  match goal {
    :remembered => @deeds.has(:remembered)
    :invited => @deeds.has(:guest(:grandpa))
    :cake => @deeds.has(:dish(:lemon_cake))
    :present => @deeds.has(:gift(:binoculars)) or @deeds.has(:gift(:tubes))
    :friend => @deeds.has(:guest(:band))
    :lights => @deeds.has(:power_paid)
    :dry_floor => @deeds.has(:leak_fixed) or @deeds.has(:guest(:plumber))
  }
}

pub fn Party.score(self) -> Int { Goal.all.count(goal => @has(goal)) }

pub fn Party.guests(self) -> List<Figure> {
  @deeds.filter_map(deed => if deed is :guest(guest) { some(guest) } else { none })
}

pub fn Party.dishes(self) -> List<Figure> {
  @deeds.filter_map(deed => if deed is :dish(dish) { some(dish) } else { none })
}

pub fn Party.gifts(self) -> List<Figure> {
  @deeds.filter_map(deed => if deed is :gift(gift) { some(gift) } else { none })
}

pub fn Party.ending(self) -> Ending {
  if @score() == Goal.all.size { return :perfect }
  ending_for(@has(:remembered), @has(:invited), @has(:cake))
}

table ending_for(is_remembered: Bool, is_invited: Bool, has_cake: Bool) -> Ending {
  true  | true  | _     => :party
  true  | false | _     => :no_grandpa
  false | true  | true  => :accident
  false | true  | false => :dinner
  false | false | _     => :forgotten
}
