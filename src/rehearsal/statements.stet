part of rehearsal

fn Rehearsal.run_block(edit self, code: Source, block: BlockId) fails Stop {
  for statement in code.blocks[block] { @run(code, statement) }
}

fn Rehearsal.run(edit self, code: Source, statement: Statement) fails Stop {
  @move_to(statement.line)
  match statement.action {
    :evaluate(expression) => _ = @evaluate(code, expression)
    :assign(targets, expression) => {
      value = @evaluate(code, expression)
      for target in targets { @assign(code, target, value) }
    }
    :delete(name) => @delete(name)
    :import_module(path, alias) => @run_import(path, alias)
    :import_names(origin, imported) => @run_import_from(origin, imported)
  }
}

fn Rehearsal.assign(edit self, code: Source, target: Target, value: Value) fails Stop {
  match target {
    :variable(name) => @define(name, value)
    :attribute(owner, name) => if @evaluate(code, owner) is :module(module) {
      @define_in(@modules.started(module).scope, name, value)
    }
  }
}
