// Match statements, and assignments that unpack a tuple.
part of rehearsal

fn Rehearsal.unpack(edit self, code: Source, whole: Value, targets: [Target]) fails Stop {
  _ = @unknown_step()
  for at, target in targets {
    item = if whole is :collection(id) and @tool.collections[id].kind is :tuple {
      @look_up_item(id, :constant("{at}", at != 0))
    } else {
      Item.unknown
    }

    @assign(code, target, if item is :found(value) { value } else { :unknown })
  }
}

// Only for the choice of a subcommand is anything known of which case matches.
fn Rehearsal.run_match(edit self, code: Source, subject: Value, cases: [Case], line: Int) -> Flow
    fails Stop {
  is_choice = @is_choice(subject)
  var flow = Flow { never_goes_on: true }, may_have_matched = false
  for case in cases {
    var captures = Map<Text, Value>()
    matches = if is_choice { @matches(code, subject, case.pattern, edit captures) } else { none }
    if matches == false { continue }

    if matches is none or may_have_matched {
      flow = flow.either(@maybe_run(code, case.block, line))
      if matches == true and case.guard is none { break }
      may_have_matched = true
      continue
    }

    @move_to(case.line)
    for name, value in captures { @define(name, value) }
    body = code.blocks[case.block][case.opening..]
    match if case.guard is some(guard) { @evaluate(code, guard).is_true() } else { true } {
      some(true) => return @run_statements(code, body)
      some(false) => {}
      none => {
        @move_to(case.line)
        flow = flow.either(@doubtfully(rehearsal => rehearsal.run_statements(code, body)))
        may_have_matched = true
      }
    }
  }

  flow
}

// Returns none if only a real run could tell.
fn Rehearsal.matches(
  edit self,
  code: Source,
  subject: Value,
  pattern: PatternId,
  edit captures: Map<Text, Value>,
) -> Bool? fails Stop {
  match code.patterns[pattern] {
    :anything => true
    :equal_to(expression) => {
      value = @evaluate(code, expression)
      @are_equal(subject, value)
    }
    :captured(inner, name) => {
      captures[name] = copy subject
      @matches(code, subject, inner, edit captures)
    }
    :alternatives(parts) => {
      for part in parts {
        if try @matches(code, subject, part, edit captures) { return true }
      }

      false
    }
    :sequence(parts) => {
      items = @tuple_items(subject) else return if subject.is_literal() { false } else { none }
      if items.size != parts.size { return false }

      var answers = List<Bool?>()
      for at, part in parts { answers.push(@matches(code, items[at], part, edit captures)) }
      are_all_true(answers)
    }
    :other => none
  }
}
