const ana: Phone = "+639170000001"
const ben: Phone = "+6391700000012"  // Ana's number is a prefix of this one.

fn message(kind: Kind) -> Message { Message { kind, sender: "Nanay", body: "Ligtas kami" } }

test "a phone's next message is its oldest notice, or else its oldest text" {
  var backlog = Backlog()
  expect backlog.add(ben, message(:notice)) == 1
  expect backlog.next_for(ana) is none

  for _ in 0..2 { _ = backlog.add(ana, message(:text)) }
  expect backlog.next_for(ana) == (ana, 1, 2)

  for _ in 0..2 { _ = backlog.add(ana, message(:notice)) }
  expect backlog.next_for(ana) == (ana, 0, 4)
}
