// Which errands earn which goal, stated apart from the script for the claims on a week.
import ../rules/reading { Errand }
import ./party { Goal }

pub spec fn earns(errand: Errand, goal: Goal) -> Bool {
  (verb, paper) = (errand.note.verb, errand.paper)
  is_grown_up = errand.reader is :dad | :mom
  match goal {
    :remembered => is_grown_up
      and ((verb is :call | :remember and paper == :birthday)
        or (verb is :call | :remember | :frame and paper == :poster))
    :invited => verb == :invite and paper == :grandpa
    :cake => is_grown_up and verb == :make and paper == :lemon_cake
    :present => paper == :binoculars and ((is_grown_up and verb == :buy) or verb == :make)
    :friend => verb is :call | :invite and paper == :band
    :lights => is_grown_up and verb == :pay and paper is :power_bill | :final_notice
    :dry_floor => paper == :plumber and ((is_grown_up and verb == :call) or verb == :invite)
  }
}
