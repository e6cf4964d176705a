// The radio check keeps a truck that can send but not hear from holding work by saying `ready`.
part of truck

const max_unanswered_jobs = 3

fn Truck.is_due_radio_check(self) -> Bool { @unanswered_jobs >= max_unanswered_jobs }

fn Truck.is_answer_to_radio_check(self, report: Report) -> Bool { report is :copied and @owes_copy }

// Notes what a report shows of the truck's hearing, and then what the reply asks it to hear.
fn Truck.track_radio_check(edit self, report: Report, reply: Reply) {
  proved require if reply is :stop(:radio_check) { @status is :out(_) }

  // Once it has been told "radio check", nothing but a copy shows that it can hear.
  is_progress = report is :drove(_) | :cleared(_, _) | :arrived(_) | :refilled(_)
  if report is :copied or is_progress and not @owes_copy {
    @unanswered_jobs = 0
    @owes_copy = false
  }

  if reply is :repeat_job { @unanswered_jobs += 1 }
  if reply is :stop(:radio_check) { @owes_copy = true }
}

// A truck that's told "radio check" again between its copy and its `ready` needn't answer twice.
fn Truck.return_to_service(edit self) {
  @owes_copy = false
  @status = :in_service
}
