part of job

// A move keeps the job's reading for any answers that may still come, and not just those so far. So
// its text, its failure and what it waits for don't depend on when it ran.
pub proof fn step_keeps_reading(job: Job, few: Answers, more: Answers) {
  require more.extends(few) and job.has_one_part()

  claim if job.step(few) returns outcome and not (outcome is :needs(need) and more.has(need)) {
    outcome.events(more) == job.events(more)
  }
}

// The job can do nothing without this answer, whichever others come.
pub spec fn Job.waits_for(self, need: Need, known: Answers) -> Bool {
  opaque

  claim if result { not known.has(need) }

  not known.has(need) and every all: Answers {
    if all.extends(known) and not all.has(need) { @events(all) == [:needs(need)] }
  }
}

pub proof fn starts_waiting(job: Job, need: Need, known: Answers) {
  require job.has_one_part()
  require job.step(known) returns _ and job.step(known) is :needs(found) and found == need

  claim job.waits_for(need, known)

  prove every all: Answers {
    if all.extends(known) and not all.has(need) { job.events(all) == [:needs(need)] }
  } by {
    step_keeps_reading(job, known, all)
  }
}

pub proof fn keeps_waiting(job: Job, need: Need, few: Answers, more: Answers) {
  require job.waits_for(need, few) and more.extends(few) and not more.has(need)

  claim job.waits_for(need, more) and job.events(more) == [:needs(need)]
}
