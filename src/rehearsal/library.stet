// What's known of Python's builtins and standard library. Calls to the rest aren't followed.
part of rehearsal

type Behavior =
  | exits
  | finds_super
  | makes(Descriptor)
  | decorates  // What it returns acts like the function or class that it's given.
  | makes_decorator
  | consumes  // It runs a generator or a coroutine to its end.
  | suppresses
  | unknown

table behavior_of(path: Str) -> Behavior {
  "sys.exit" or "os._exit" or "builtins.exit" or "builtins.quit" => :exits
  "builtins.super"        => :finds_super
  "builtins.staticmethod" => :makes(:static_method)
  "builtins.classmethod"  => :makes(:class_method)
  "builtins.property" or "functools.cached_property" => :makes(:property)
  "functools.cache" or "functools.lru_cache" or "functools.total_ordering" => :decorates
  "dataclasses.dataclass" or "abc.abstractmethod" or "typing.final" => :decorates
  "contextlib.contextmanager" or "contextlib.asynccontextmanager" => :decorates
  "functools.wraps"       => :makes_decorator
  "builtins.list" or "builtins.tuple" or "builtins.set" or "builtins.dict" => :consumes
  "builtins.sorted" or "builtins.sum" or "asyncio.run" => :consumes
  "contextlib.suppress"   => :suppresses
  else                    => :unknown
}

// Any function that only decorates would do.
const plain_decorator = "typing.final"

fn Rehearsal.call_outside(edit self, path: Str, arguments: [Passed]) -> Value fails Stop {
  first = arguments.first()?.value else Value.unknown
  match behavior_of(path) {
    :exits => fail @raised(:outside(system_exit))
    :finds_super => @super(arguments) else :unknown
    :makes(descriptor) => if first is :function(closure) {
      :descriptor(descriptor, closure)
    } else {
      :unknown
    }
    :decorates if first is :function(_) | :object(_) => first

    // It was given options, as in @lru_cache(maxsize=8), or something that isn't known.
    :decorates if arguments.all(argument => argument.passing is :by_name(_)) =>
      :outside(plain_decorator)
    :makes_decorator => :outside(plain_decorator)
    :consumes => {
      _ = @resume(first)
      @skip_call([])
    }
    :suppresses => :suppressor(arguments.map(argument => argument.value))
    :decorates | :unknown => @skip_call(arguments)
  }
}
