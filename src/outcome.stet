// What a rehearsal found.
import ./modules { Modules }
import ./names { Absent, Value }

pub data Place { file: Text, line: Int }

// One line of the loading stack. The title names the module, class or function that's running.
pub data Frame { place: Place, title: Text }

pub table ErrorKind | python_name: Str {
  import_error      | "ImportError"
  module_not_found  | "ModuleNotFoundError"
  attribute_error   | "AttributeError"
  name_error        | "NameError"
}

pub data HalfLoaded {
  module: Text,
  defined_so_far: List<Text>,
  definition: Place?,
  // The `import *` that copied its names too early, if that's why one is absent.
  star: Place? = none,
}

pub type Problem =
  | too_early(Absent, HalfLoaded)
  | unfinished_submodule(Absent, package: Text)
  | undefined(Absent, module: Text)
  | no_module(Text)
  | no_parent_package

// Each problem that blames a cycle holds the evidence that a name was absent.
pub fn Problem.is_cycle(self) -> Bool { self is :too_early(_, _) | :unfinished_submodule(_, _) }

// The module and the name that a cycle hid.
pub fn Problem.half_loaded_name(self) -> (Text, Text)? {
  claim (result is not none) == @is_cycle()

  match self {
    :too_early(absent, half_loaded) => (half_loaded.module, absent.name)
    :unfinished_submodule(absent, package) => (package, absent.name)
    :undefined(_, _) | :no_module(_) | :no_parent_package => none
  }
}

// Whether what's shown bears out the blame for a cycle.
pub spec fn is_borne_out(problem: Problem, stack: [Frame]) -> Bool {
  match problem {
    // The name isn't among those defined so far, and the module is running, under something else.
    // If an `import *` missed the name, the module may have finished since.
    :too_early(absent, half_loaded) => not half_loaded.defined_so_far.has(absent.name)
      and (half_loaded.star is not none
        or any at in 0..stack.size - 1 { stack[at].title == half_loaded.module })
    :unfinished_submodule(absent, package) => any frame in stack {
      frame.title == "{package}.{absent.name}"
    }
    :undefined(_, _) | :no_module(_) | :no_parent_package => true
  }
}

pub type Finding {
  pub readonly stack: List<Frame>,
  pub readonly error: ErrorKind,
  pub readonly problem: Problem,
}
  claim is_borne_out(@problem, @stack)

pub fn Finding.new(take stack: List<Frame>, error: ErrorKind, take problem: Problem) -> Finding {
  proved require is_borne_out(problem, stack)

  Finding { stack, error, problem }
}

// A cycle that breaks only if the code at `depends_on` goes a certain way.
pub data Risk {
  finding: Finding,
  depends_on: Place,
  replacements: List<Value> = [],  // The classes that a handler may raise in place of its error.
} where finding.problem.is_cycle()

pub type Verdict =
  | ok
  | may_break(Risk)
  | fails_at(Finding)
  | raises(stack: List<Frame>)     // An exception of the script's own that nothing catches.
  | may_raise(stack: List<Frame>)  // The same, after the rehearsal had lost track.
  | cannot_read(stack: List<Frame>, file: Text, reason: Text)
  | too_deep

// Something that the user should know of, whatever the verdict.
pub data Note { place: Place, remark: Remark }

pub type Remark =
  | caught(module: Text, name: Text)
  | loaded_again(module: Text)
  | off_the_path(module: Text, folder: Text)
  | unread_neighbors(module: Text, script: Text)
  | computed_import
  | too_many_calls
  | too_many_orders
  | unlisted_subcommands

pub data Outcome {
  verdict: Verdict,
  notes: List<Note>,
  modules: Modules,
  subcommands: List<Text>,  // The words that could come next on the command line, sorted.
}
