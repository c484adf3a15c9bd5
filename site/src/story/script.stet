import ../rules/family { Age }
import ../rules/sheets { Paper, Verb }
import ./scene { Scene }
import ./spending
import ./talking
import ./tidying

// This is none when the verb makes no sense with the paper.
pub fn scene_for(verb: Verb, paper: Paper, age: Age) -> Scene? {
  match verb {
    :call => talking.call(paper, age)
    :invite => talking.invite(paper, age)
    :accept => talking.accept(paper, age)
    :pay => spending.pay(paper, age)
    :buy => spending.buy(paper, age)
    :make => spending.make(paper, age)
    :toss => tidying.toss(paper, age)
    :frame => tidying.frame(paper, age)
    :remember => tidying.remember(paper, age)
  }
}
