// What a mailbox holds.

import ../bytecode { Kind }
import ../values { Pid, Value }

pub type Letter { pub readonly kind: Kind, pub value: Value }

pub fn Letter.message(take value: Value) -> Letter { Letter { kind: :message, value } }

// A notice's value is the tuple (pid, reason), so that it's matched as any other value is.
pub fn Letter.notice(dead: Pid, take reason: Value) -> Letter {
  Letter { kind: :notice, value: Value.of_items([:pid(dead), reason]) }
}

// Who a notice is about, and why it died.
pub fn Letter.death(self) -> (Pid, Value) {
  require @kind == :notice

  [:pid(dead), reason] = @value.items() else panic("Letter.notice made it")
  (dead, reason)
}
