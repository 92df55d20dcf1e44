// What the tests of gathering share. The host answers a gatherer's requests by their numbers, and
// the gatherer reports each reply's number, or -1 if there's none.

import actors { Pid, Runtime, Value }
import random { Rng }
import ./helpers { drain }

// The order that the replies come in.
pub type Order = as_asked | reversed | scrambled

pub fn Order.arrange(self, edit replies: List<Value>, edit rng: Rng) {
  match self {
    :as_asked => {}
    :reversed => replies.reverse()
    :scrambled => rng.shuffle(edit replies)
  }
}

// Which requests get a reply.
pub type Answered = all_requests | two_in_three

pub fn Answered.has(self, number: Int) -> Bool { self == :all_requests or number % 3 != 0 }

// The gatherer has to have reported on every request, and taken nothing but their replies.
pub fn expect_gathered(
  edit runtime: Runtime,
  gatherer: Pid,
  inbox: Pid,
  answered: Answered,
  request_count: Int,
  mail_count: Int,
) {
  answers = List.filled_by(request_count, number => if answered.has(number) { number } else { -1 })
  expect drain(edit runtime, inbox) == answers.map(answer => "{answer}")
  expect runtime.mail_count(gatherer) == mail_count - answers.count(answer => answer >= 0)
}
