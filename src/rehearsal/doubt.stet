// Code that may or may not run, such as a branch whose test only a real run could decide.
//
// Such code is rehearsed as if it ran, so the names that it defines count as defined. But a name
// that it lacks is only a risk, and the values that it overwrites become unknown outside it.
part of rehearsal

// What may keep a real run from getting to the running code.
type Certainty {
  doubt: Doubt? = none,
  doubt_count: Int = 0,
  lost_track_at: Place? = none,
  guard: Guard? = none,
  unknown_steps: Int = 0,  // How many steps so far could have raised an error that wasn't seen.
  // How many of those steps may have been a failed import or a missing name.
  possible_errors: Int = 0,
  possible_raises: List<Value> = [],  // The class of each exception that has ended doubtful code.
}

// The stretch of doubtful code that's being run, and the line that it depends on.
type Doubt { number: Int, place: Place, may_have_exited: Bool = false }

fn Rehearsal.doubtfully(edit self, body: fn(edit Rehearsal) -> Flow fails Stop) -> Flow fails Stop {
  @certainty.doubt_count += 1
  number = @certainty.doubt_count
  if @orders.omitted.has(number) {
    @certainty.unknown_steps += 1
    if @certainty.lost_track_at is none { @certainty.lost_track_at = @here() }
    return Flow {}
  }

  outer = @certainty.doubt
  first_scope = @scopes.size
  cycles_before = @orders.cycles_closed
  @certainty.doubt = Doubt { number, place: @here() }

  var flow = body(edit self) catch stop {
    match stop {
      // An exception ends the doubtful code, and the script only goes on if that wasn't run.
      :raised(exception) => {
        @certainty.unknown_steps += 1
        @certainty.possible_raises.push(exception.class)
        Flow.ending(
          if exception.class == :outside(system_exit) { :exits } else { :raises(exception) }
        )
      }
      :dead_end(end) => Flow.ending(end)
      :gave_up => {
        @certainty.doubt = outer
        fail stop
      }
    }
  }

  flow.may_have_exited = @certainty.doubt?.may_have_exited == true and flow.sure_end() is none
  @certainty.doubt = outer
  if @orders.cycles_closed > cycles_before {
    @orders.detours.push(Detour { doubt: number, first_scope, end_scope: @scopes.size })
  }

  flow
}

// Runs both sides of a branch, or just the second if the first is left out.
fn Rehearsal.run_either(
  edit self,
  code: Source,
  then: BlockId,
  otherwise: BlockId,
  line: Int,
) -> Flow fails Stop {
  is_omitted = @orders.omitted.has(@certainty.doubt_count + 1)
  first = @maybe_run(code, then, line)
  if is_omitted {
    @run_block(code, otherwise)
  } else {
    first.either(@maybe_run(code, otherwise, line))
  }
}

// Runs a block that belongs to the statement on this line.
fn Rehearsal.maybe_run(edit self, code: Source, block: BlockId, line: Int) -> Flow fails Stop {
  @move_to(line)
  @doubtfully(rehearsal => rehearsal.run_block(code, block))
}

fn Rehearsal.maybe_evaluate(edit self, code: Source, expression: ExpressionId) -> (Value, Flow)
    fails Stop {
  @maybe_get(rehearsal => rehearsal.evaluate(code, expression))
}

// Takes a step that may not happen. Its value is unknown if it doesn't get to its end.
fn Rehearsal.maybe_get(edit self, step: fn(edit Rehearsal) -> Value fails Stop) -> (Value, Flow)
    fails Stop {
  var value = Value.unknown
  flow = @doubtfully(rehearsal => {
    value = step(edit rehearsal)
    Flow {}
  })

  (value, flow)
}

// The same, for a step that's only taken for what it does.
fn Rehearsal.maybe_do(edit self, step: fn(edit Rehearsal) fails Stop) fails Stop {
  _ = @doubtfully(rehearsal => {
    step(edit rehearsal)
    Flow {}
  })
}

// What's left of two values, if it isn't known which of them a real run has.
type Overlap =
  | value(Value)
  | known_args(NamespaceId)  // One is the pair that parse_known_args has returned with this result.
  | lost

fn Rehearsal.overlap(self, first: Value, second: Value) -> Overlap {
  if first != second and (@known_args(first) else @known_args(second)) is some(namespace) {
    return :known_args(namespace)
  }

  common = first.either(second)
  if common is :unknown { :lost } else { :value(common) }
}

// Returns what's known of a value that may be either of these. One that's lost counts as kept.
fn Rehearsal.merge(edit self, first: Value, second: Value) -> Value {
  match take @overlap(first, second) {
    :value(common) => common
    :known_args(namespace) => @new_known_args(:perhaps(:namespace(namespace)))
    :lost => {
      @keep_all([first, second])
      :unknown
    }
  }
}

// The one that the running code is in.
fn Rehearsal.stretch(self) -> Stretch {
  if @certainty.doubt is some(doubt) { :doubtful(doubt.number) } else { :sure }
}

fn Rehearsal.assignment_of(self, take value: Value) -> Assignment {
  Assignment { value, made_in: @stretch() }
}

// Whether the running code is sure to run, given that this scope exists at all.
fn Rehearsal.is_certain_for(self, scope: ScopeId) -> Bool {
  @stretch().is_certain_given(@scopes[scope].made_in)
}

// Modules may have been loaded that the rehearsal doesn't know of, so no later failure is certain.
fn Rehearsal.lose_track(edit self, take remark: Remark) {
  @note(remark)
  @certainty.unknown_steps += 1
  if @certainty.lost_track_at is none { @certainty.lost_track_at = @here() }
}

// Called where the script exits unless something happens that the rehearsal didn't see.
fn Rehearsal.doubt_the_rest(edit self, line: Int) {
  @move_to(line)
  if edit @certainty.doubt is some(doubt) {
    doubt.may_have_exited = true
  } else if @certainty.lost_track_at is none {
    @certainty.lost_track_at = @here()
  }
}

// Counts a step whose result isn't known, and which may raise an error.
fn Rehearsal.unknown_step(edit self) -> Value {
  @certainty.unknown_steps += 1
  :unknown
}

fn Rehearsal.unknown_member(edit self, name: Str) -> Value {
  @certainty.unknown_steps += 1
  :member(name)
}

fn Rehearsal.foreign_step(edit self, name: Str) -> Value {
  @certainty.unknown_steps += 1
  :foreign(name)
}
