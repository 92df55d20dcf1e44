// What processes keep once they've caught up with their mail.

import actors { Builder, Clause, Pattern, Program, Runtime, Value }
import tasks
import ./helpers { built }

const burst = 400
const owner_count = 200

// Fails the test if the runtime ever takes more than one burst needs, and 2 KB for each owner.
fn within_limit(add_owner: concurrent fn(edit Runtime)) {
  tasks.isolated(limits: tasks.Limits { memory: 200 * burst + 2048 * owner_count }, () => {
    var runtime = Runtime.new()
    for _ in 0..owner_count { add_owner(edit runtime) }
  })
}

test "idle processes don't keep the room that a burst of mail needed" {
  tasks.isolated(limits: tasks.Limits { memory: 1 << 20 }, () => {
    var runtime = Runtime.new()
    reader = built((edit code) => code.select([:message(:any, code.here())]))
    for _ in 0..300 {
      pid = runtime.spawn(reader)
      for number in 0..1000 { runtime.send(pid, :int(number)) }
      runtime.run()
      expect runtime.mail_count(pid) == 0
    }
  })
}

type Kind = tagged_message | notice

// Gives itself a burst of mail, and takes that in either order. It leaves all other mail unread.
// First it may search in vain for an old ref, often enough that its mailbox is indexed.
fn hoarder(kind: Kind, is_newest_first: Bool, vain_searches: Int) -> Program {
  child = Builder.new().finish()
  built((edit code) => {
    (count, key, keys) = (code.register(), code.register(), code.register())
    (pop, next) = (code.label(), code.label())
    old_ref = code.register()
    code.set(old_ref, :new_ref)
    fill = code.here()
    if kind == :notice {
      code.spawn(key, child, watch: true)
    } else {
      code.set(key, :new_ref)
      code.send(:own_pid, :tuple([:get(key)]))
    }

    code.set(keys, :tuple([:get(key), :get(keys)]))
    code.set(count, :add(:get(count), :int(1)))
    code.jump_if(:get(count), :less, :int(burst), fill)
    for _ in 0..vain_searches {
      code.select_within([:message(:same(old_ref), next), :notice(:any, :int(0), next)], :int(0))
    }

    code.place(next)
    code.branch(:get(keys), [(:tuple([:bind(key), :bind(keys)]), pop)])
    code.select([])
    code.place(pop)
    wanted = if is_newest_first { Pattern.same(key) } else { Pattern.any }
    code.select([:message(:tuple([wanted]), next), :notice(wanted, :any, next)])
  })
}

test "a process keeps room only for the mail that it has, whatever it took and in what order" {
  (program, unread) = (hoarder(each(Kind.all), each(false, true), each(0, 2)), each(0, 1))
  is_tagged = unread > 0 and each(false, true)
  within_limit((edit runtime) => {
    pid = runtime.spawn(program)
    for _ in 0..unread {
      runtime.send(pid, if is_tagged { :ref(runtime.new_ref()) } else { :int(0) })
    }

    runtime.run()
    expect runtime.mail_count(pid) == unread
  })
}

test "an inbox keeps room only for the mail that the host hasn't read" {
  (kind, unread) = (each(Kind.all), each(0, 1))
  within_limit((edit runtime) => {
    inbox = runtime.open_inbox()
    for _ in 0..burst {
      if kind == :notice {
        other = runtime.open_inbox()
        runtime.watch(inbox, other)
        runtime.kill(other, :int(0))
      } else {
        runtime.send(inbox, :ref(runtime.new_ref()))
      }
    }

    for _ in unread..burst { expect runtime.read(inbox) is not none }
  })
}

test "a process doesn't keep a large key that it has searched for" {
  unread = each(0, 1, 10)
  program = built((edit code) => {
    key = code.register()
    code.receive(:tuple([:text("req"), :bind(key)]))
    code.receive(:tuple([:text("ack"), :same(key)]))
    for _ in unread..10 { code.receive(:any) }
    code.set(key, :int(0))
    code.select([])
  })

  within_limit((edit runtime) => {
    (pid, key) = (runtime.spawn(program), Value.of_bytes(List.filled(10_000, u8(0))))
    runtime.send(pid, Value.of_items([Value.of_text("req"), key]))
    for number in 0..10 { runtime.send(pid, :int(number)) }
    runtime.send(pid, Value.of_items([Value.of_text("ack"), key]))
    runtime.run()
    expect runtime.mail_count(pid) == unread
  })
}

// What a program has 100 more of, at each of two places.
type Padding = unused_branch | used_branch | unused_receives | used_receives

fn pad(edit code: Builder, padding: Padding) {
  end = code.label()
  if padding is :unused_branch | :unused_receives { code.jump(end) }
  if padding is :unused_branch | :used_branch {
    code.branch(:own_pid, List.filled_by(100, number => (Pattern.int(number), end)))
  } else {
    code.select_within(
      List.filled_by(100, number => Clause.message(:int(-1 - number), end)),
      :int(0),
    )
  }

  code.place(end)
}

test "an idle process's memory doesn't depend on its program's size" {
  (padding, queued) = (each(Padding.all), each(5, 10, 40))

  // While it has mail, it keeps its place for each clause that has searched that.
  unread = if padding == :used_receives { 0 } else { each(0, 1, 5) }
  program = built((edit code) => {
    for _ in 0..2 {
      pad(edit code, padding)
      code.receive(:text("go"))
    }

    for _ in unread..queued { code.receive(:any) }
    code.select([])
  })

  within_limit((edit runtime) => {
    pid = runtime.spawn(program)
    for number in 0..queued { runtime.send(pid, :int(number)) }
    for _ in 0..2 { runtime.send(pid, Value.of_text("go")) }
    runtime.run()
    expect runtime.mail_count(pid) == unread
  })
}

// Who watches whom, besides the owner watching its children. The logger outlives all the owners.
data Ties { logger_watches: Bool, children_watch: Bool }

// How the owner stops being tied to a child.
type Parting = death | unwatching | dismissal

test "an owner keeps nothing for the children that it has parted with, whoever watched whom" {
  ties = Ties { logger_watches: each(false, true), children_watch: each(false, true) }
  (parting, kept, is_newest_first) = (each(Parting.all), each(0, 2), each(false, true))
  tasks.isolated(limits: tasks.Limits { memory: 500 * burst + 2048 * 100 }, () => {
    var runtime = Runtime.new()
    logger = runtime.open_inbox()
    for _ in 0..100 {
      owner = runtime.open_inbox()
      var children = List.filled_by(burst, _ => runtime.open_inbox())
      for child in children {
        runtime.watch(owner, child)
        if ties.logger_watches { runtime.watch(logger, child) }
        if ties.children_watch { runtime.watch(child, owner) }
      }

      if is_newest_first { children.reverse() }
      for child in children[kept..] {
        runtime.give(child, owner)
        if parting == :unwatching {
          runtime.unwatch(owner, child)
          runtime.unwatch(child, owner)
        }

        if parting != :dismissal { runtime.kill(child, :int(0)) }
      }

      runtime.dismiss(owner, :int(0))
      for inbox in [owner, logger] {
        while runtime.read(inbox) is not none {}
      }
    }

    expect runtime.process_count == 1 + 100 * (1 + kept)
  })
}
