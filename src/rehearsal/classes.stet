// A class's body runs as soon as it's reached.
part of rehearsal

fn Rehearsal.define_class(edit self, code: Source, class: Class) -> Value fails Stop {
  for base in class.bases { _ = @evaluate(code, base) }

  @move_to(class.line)
  parent = @current_scope()
  scope = @add_scope(parent, class.name, :class(parent, class.globals))
  @in_frame(scope, rehearsal => { _ = rehearsal.run_block(code, class.body) })
  :unknown
}
