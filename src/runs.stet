// The app's main rule, which says when a run of bad entries calls for a phone call. It knows
// nothing of meals or days, and works on one mark for each of them, in order.

// `told` is a bad one that the owner has already been called about. `passed_over` was recorded,
// but like a missing one, it neither extends a run nor ends it.
pub type Mark = good | bad | told | missing | passed_over

// The marks from `from` up to, but not including, `to`.
pub data Run { from: Size, to: Size }

// Nothing but a good mark ends a run.
spec fn is_unbroken(marks: [Mark], from: Int, to: Int) -> Bool {
  0 <= from <= to <= marks.size and every i in from..to { marks[i] != :good }
}

// A call is due for a whole run that has enough bad marks, and none that the owner knows of.
pub spec fn is_due(marks: [Mark], needed: Int, run: Run) -> Bool {
  is_unbroken(marks, run.from, run.to)
    and (run.from == 0 or marks[run.from - 1] == :good)
    and (run.to == marks.size or marks[run.to] == :good)
    and marks[run.from..run.to].count(mark => mark == :bad) >= needed
    and every i in run.from..run.to { marks[i] != :told }
}

// `found` has every run for which a call is due, once each and oldest first, and no other.
pub spec fn are_all_due(marks: [Mark], needed: Int, found: [Run]) -> Bool {
  marks.size <= 1 << 56  // so that a Run can name any position
    and (every run in found { is_due(marks, needed, run) })
    and (every run: Run { not is_due(marks, needed, run) or found.has(run) })
    and (every j in 0..found.size {
      every i in 0..j { found[i].to < found[j].from }
    })
}

// Returns the runs for which a call is due, oldest first.
pub fn due(marks: [Mark], needed: Int) -> List<Run> {
  claim every run in result { is_due(marks, needed, run) }
  claim every run: Run {
    if is_due(marks, needed, run) { result.has(run) }
  }

  claim every j in 0..result.size {
    every i in 0..j { result[i].to < result[j].from }
  }

  var found = List<Run>(), from: Size = 0
  for to in 0..=marks.size {
    invariant every earlier: Run {
      if is_due(marks, needed, earlier) and earlier.to < to { found.has(earlier) }
    }

    if to < marks.size and marks[to] != :good { continue }
    run = marks[from..to]
    if run.count(mark => mark == :bad) >= needed and not run.has(:told) {
      found.push(Run { from, to })
    }

    if to < marks.size { from = to + 1 }
  }

  found
}

// The two claims below are about harm, from the owner's side.

// An owner isn't called again unless something has gone well since what they were told.
pub proof fn nobody_is_pestered(marks: [Mark], needed: Int, told_at: Size) {
  require told_at < marks.size and marks[told_at] == :told
  claim every run in due(marks, needed) {
    (any i in told_at..run.from { marks[i] == :good })
      or (any i in run.to..told_at { marks[i] == :good })
  }
}

// If enough goes badly with nothing good in between, whatever is missing, then a call about all of
// it is due, unless the owner was already told of that same trouble.
pub proof fn nobody_is_left_in_the_dark(marks: [Mark], needed: Int, from: Size, to: Size) {
  require is_unbroken(marks, from, to) and marks[from..to].count(mark => mark == :bad) >= needed
  claim (any run in due(marks, needed) { run.from <= from and to <= run.to })
    or (any i in 0..marks.size {
      marks[i] == :told and is_unbroken(marks, min(i, from), max(i, to))
    })

  decreases marks.size - (to - from)

  // The proof widens the stretch until it's a whole run.
  if from > 0 and marks[from - 1] != :good {
    nobody_is_left_in_the_dark(marks, needed, from - 1, to)
  } else if to < marks.size and marks[to] != :good {
    nobody_is_left_in_the_dark(marks, needed, from, to + 1)
  }
}

// The same for an owner who has been told nothing, as a step for other proofs.
pub proof fn is_in_a_due_run(marks: [Mark], needed: Int, from: Size, to: Size) {
  require is_unbroken(marks, from, to) and marks[from..to].count(mark => mark == :bad) >= needed
  require not marks.has(:told) and marks.size <= 1 << 56
  claim any run: Run {
    is_due(marks, needed, run) and run.from <= from and to <= run.to
  }

  decreases marks.size - (to - from)

  if from > 0 and marks[from - 1] != :good {
    is_in_a_due_run(marks, needed, from - 1, to)
  } else if to < marks.size and marks[to] != :good {
    is_in_a_due_run(marks, needed, from, to + 1)
  }
}
