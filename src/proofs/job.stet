part of job

// A step that doesn't have to wait does exactly what it would do with any further answers. So its
// text, its failure or the job that it becomes doesn't depend on when it ran.
pub proof fn step_is_final(job: Job, few: Answers, more: Answers) {
  require more.extends(few)

  claim if job.step(few) returns early and early is not :needs(_) {
    job.step(more) returns _ and identical(job.step(more), early)
  }

  // And it only waits for something that it would need whatever the other answers turn out to be.
  claim if job.step(few) returns early and early is :needs(need) and not more.has(need) {
    job.step(more) returns _ and identical(job.step(more), early)
  }

  match job.work {
    :nodes(block, from, _) => if block.get(from) is some(node) {
      match node.action {
        :print(path) | :include(path) => evaluate.value_is_final(path, job.scope, few, more)
        :repeat(repeated) => evaluate.value_is_final(repeated.header.list, job.scope, few, more)
        :text(_) | :choose(_) | :bind(_, _) => {}
      }
    }
    :branches(choice, from) => if choice.branches.get(from) is some(branch) {
      evaluate.value_is_final(branch.condition, job.scope, few, more)
    }
    :passes(_, _, _, _) => {}
  }
}

// So a step keeps the job's reading for any answers that may still come, and not just those so far.
pub proof fn step_keeps_reading(job: Job, few: Answers, more: Answers) {
  require more.extends(few) and job.has_one_part()

  claim if job.step(few) returns outcome and not (outcome is :needs(need) and more.has(need)) {
    outcome.events(more) == job.events(more)
  }

  step_is_final(job, few, more)
}

// The job can do nothing without this answer, whichever others come.
pub spec fn Job.waits_for(self, need: Need, known: Answers) -> Bool {
  opaque

  claim if result { not known.has(need) }

  not known.has(need) and every all: Answers {
    if all.extends(known) and not all.has(need) { @events(all) == [:needs(need)] }
  }
}

pub proof fn starts_waiting(job: Job, need: Need, known: Answers) {
  require job.has_one_part()
  require job.step(known) returns _ and job.step(known) is :needs(found) and found == need

  claim job.waits_for(need, known)

  prove every all: Answers {
    if all.extends(known) and not all.has(need) { job.events(all) == [:needs(need)] }
  } by {
    step_keeps_reading(job, known, all)
  }
}

pub proof fn keeps_waiting(job: Job, need: Need, few: Answers, more: Answers) {
  require job.waits_for(need, few) and more.extends(few) and not more.has(need)

  claim job.waits_for(need, more) and job.events(more) == [:needs(need)]
}
