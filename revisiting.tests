// The slots that a caller is told to ask for again, once some have been forgotten.

import ./test/farms { at }
import ./trial { Trial }

test "a message's slots to revisit leave out forgotten ones, and may then be none" {
  var trial = Trial()
  trial.stand(0, 0, 10, at(500, 500))
  trial.receiver.forget_before(10)
  trial.send(0, 11, at(500, 500))
  expect trial.receiver.slots_to_revisit(0, 11) == (10, 11)

  trial.receiver.forget_before(12)
  expect trial.receiver.slots_to_revisit(0, 11) is none
}

test "a forgotten message has slots to revisit only while later reports rest on it" {
  var trial = Trial()
  trial.stand(0, 0, 20, at(500, 500))
  trial.receiver.forget_before(18)
  expect trial.receiver.slots_to_revisit(0, 17) == (18, 20)
  expect trial.receiver.slots_to_revisit(0, 5) is none
}
