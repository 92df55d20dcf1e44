// What a mailbox holds.

import ./bytecode { Kind }
import ./values { Pid, Value }

internal type Letter { internal readonly kind: Kind, internal value: Value }

internal fn Letter.message(take value: Value) -> Letter { Letter { kind: :message, value } }

// A notice's value is the tuple (pid, reason), so that it's matched as any other value is.
internal fn Letter.notice(dead: Pid, take reason: Value) -> Letter {
  Letter { kind: :notice, value: Value.of_items([:pid(dead), reason]) }
}

// Who a notice is about, and why it died.
internal fn Letter.death(self) -> (Pid, Value) {
  require @kind == :notice

  [:pid(dead), reason] = @value.items() else panic("Letter.notice made it")
  (dead, reason)
}
