// What processes keep once they've caught up with their mail.

import actors { Runtime }
import tasks
import ./helpers { built }

test "idle processes don't keep the room that a burst of mail needed" {
  tasks.isolated(limits: tasks.Limits { memory: 1 << 20 }, () => {
    var runtime = Runtime.new()
    reader = built((edit code) => code.select([:message(:any, code.here())]))
    for _ in 0..300 {
      pid = runtime.spawn(reader)
      for number in 0..1000 { runtime.send(pid, :int(number)) }
      runtime.run()
      expect runtime.mail_count(pid) == 0
    }
  })
}
