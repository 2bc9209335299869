part of rehearsal

fn Rehearsal.evaluate(edit self, code: Source, expression: ExpressionId) -> Value fails Stop {
  match code.expressions[expression] {
    :variable(name, line) => {
      @move_to(line)
      @variable(name)
    }
    :attribute(owner, name, line) => {
      value = @evaluate(code, owner)
      @move_to(line)
      @attribute(value, name)
    }
    :class(class) => @define_class(code, class)
    :literal => :unknown
    :other(parts) => {
      for part in parts { _ = @evaluate(code, part) }
      :unknown
    }
  }
}

fn Rehearsal.attribute(edit self, owner: Value, name: Str) -> Value fails Stop {
  match owner {
    :module(module) => @module_attribute(module, name, :attribute_error)
    :outside(path) => :outside("{path}.{name}")
    :unknown => :unknown
  }
}
