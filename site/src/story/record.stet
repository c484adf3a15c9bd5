// What the finished plays of one week have come to.
import json { Json }
import ./party { Ending, Party }

// The endings are in the order that they were first reached.
pub data Record { best: Int? = none, endings: List<Ending> = [] }
Record is Json

pub fn Record.counting(self, party: Party) -> Record {
  claim result.includes(self)
  claim result.best is some(best)
    and best >= party.score()
    and (best == party.score() or best == @best)
  claim every ending: Ending {
    result.endings.has(ending) == (@endings.has(ending) or ending == party.ending())
  }

  (score, ending) = (party.score(), party.ending())
  Record {
    best: max(@best else score, score),
    endings: if @endings.has(ending) { @endings } else { @endings + [ending] },
  }
}

// The best score is no lower than it was, and no ending has gone.
pub spec fn Record.includes(self, earlier: Record) -> Bool {
  @endings.starts_with(earlier.endings)
    and if earlier.best is some(before) { @best is some(now) and now >= before }
}
