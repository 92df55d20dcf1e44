// Searches a process's mailbox for the oldest letter that it wants.

part of runtime

type Search = finished | nothing_yet | out_of_steps

// Each letter that's looked at costs a step, and the caller has paid for the first. If the search
// doesn't finish, the next call carries on from the same place.
fn Process.receive(edit self, cases: [Case], edit frame: Frame, edit fuel: Int) -> Search {
  var at = @mailbox.seek(@searched_to else 0)
  while at < @mailbox.end() {
    match frame.choose(cases, @mailbox.letter(at), edit fuel) {
      :case(index) => {
        @searched_to = none
        frame.enter(cases[index], @accept(at).value)
        return :finished
      }
      :no_match => at = @mailbox.seek(at + 1)
      :out_of_steps => break
    }

    if fuel == 0 { break }
    if at < @mailbox.end() { fuel -= 1 }
  }

  @searched_to = at
  if at < @mailbox.end() { :out_of_steps } else { :nothing_yet }
}
