fn party_after(deeds: [Deed]) -> Party {
  var party = Party()
  for deed in deeds { party.add(deed) }
  party
}

expect party_after([:dish(:lemon_cake)]).ending() == :forgotten
expect party_after([:remembered, :guest(:gerald)]).ending() == :no_grandpa
expect party_after([:guest(:grandpa), :dish(:salt_cake)]).ending() == :dinner
expect party_after([:guest(:grandpa), :dish(:lemon_cake)]).ending() == :accident
expect party_after([:guest(:grandpa), :remembered]).ending() == :party

test "a deed that is done twice counts once toward the party" {
  party =
    party_after([:gift(:tubes), :gift(:binoculars), :gift(:tubes), :dish(:kale), :guest(:dog)])
  expect party.gifts() == [:tubes, :binoculars] and party.dishes() == [:kale]
  expect party.guests() == [:dog] and party.score() == 1
}
