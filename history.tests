type Few = u8 where it < 6

test "it keeps the first message for each slot, in order" (arrivals: List<(Few, Bool)>) {
  var history = History(), model = Map<Slot, Heard>()
  for (slot, variant) in arrivals {
    heard = Heard { slot, is_fix: false, bits: if variant { 1 } else { 0 } }
    expected: Addition = match model.get(heard.slot) {
      none => :added
      some(first) => if first == heard { :repeat } else { :differs }
    }

    expect history.add(heard) == expected
    if expected is :added { model[heard.slot] = heard }
    expect history.held() == model.values().sorted_by(each => each.slot)
  }
}
