import actors { Builder, Expr, Mail, Pid, Program, Runtime, Value }

pub fn built(statements: fn(edit Builder)) -> Program {
  var code = Builder.new()
  statements(edit code)
  code.finish()
}

pub fn sleeper() -> Program { built((edit code) => code.select([])) }

pub fn to(pid: Pid) -> Expr { :value(:pid(pid)) }

// Empties an inbox, and returns what it held as text.
pub fn drain(edit runtime: Runtime, inbox: Pid) -> List<Text> {
  var lines = List<Text>()
  while runtime.read(inbox) is some(mail) {
    lines.push(match mail {
      :message(value) => "{value}"
      :notice(pid, reason) => "{pid} died: {reason}"
    })
  }

  lines
}

// What `drain` gives for the notices of some that were owned, and then that of the first to die.
pub fn notices(owned: [Pid], first: Pid, reason: Str) -> List<Text> {
  owned.map(pid => "{pid} died: (\"owner_died\", \"{reason}\")") + ["{first} died: \"{reason}\""]
}

// Runs a program alone, and returns what it sends to the inbox that it's given.
pub fn output(statements: fn(edit Builder, Expr)) -> List<Text> {
  var runtime = Runtime.new(each(1, 3, 2000))
  inbox = runtime.open_inbox()
  _ = runtime.spawn(built((edit code) => statements(edit code, to(inbox))))
  runtime.run()
  drain(edit runtime, inbox)
}
