// The player can borrow someone's eyes, to see the door as they do.
import ./game
import ./rules/family { Reader }

pub var borrowed: Reader? = none

pub fn borrow_or_give_back(reader: Reader) {
  @borrowed = if @borrowed == reader { none } else { reader }
}

pub fn give_back() { @borrowed = none }

// A choice in this tab gives them back by itself, but another tab's only shows as a new week.
task give_back_for_another_week {
  restart on game.twist

  give_back()
}

task give_back_on_leaving {
  run while @borrowed is some(reader) and not game.household.is_home(reader)

  give_back()
}
