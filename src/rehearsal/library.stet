// What's known of Python's builtins and standard library. Calls to the rest aren't followed.
part of rehearsal

type Behavior =
  | exits
  | finds_super
  | makes(Descriptor)
  | decorates                // What it returns acts like the function or class that it's given.
  | is_decorator(Decorator)  // It can't be told from one that has been made.
  | caches
  | caches_some
  | caches_property
  | makes_decorator
  | makes_dataclass
  | consumes  // It runs a generator or a coroutine to its end.
  | suppresses
  | sets_suppressed
  | makes_exit_stack
  | gets_attribute
  | tests_attribute
  | sets_attribute
  | deletes_attribute
  | reaches_names    // It gives access to the names of its argument, or else of its caller.
  | runs_text        // It may change those names at once, too.
  | reaches_modules  // Through it, code can define names in any module.
  | imports_module
  | imports_top_level
  | makes_parser
  | makes_dict
  | makes_renamer
  | renames
  | in_click(ClickRole)
  | only_reads  // It changes nothing that it's given.
  | unknown

table behavior_of(path: Str) -> Behavior {
  "sys.exit" or "os._exit" or "builtins.exit" or "builtins.quit" => :exits
  "builtins.super"               => :finds_super
  "builtins.staticmethod"        => :makes(:static_method)
  "builtins.classmethod"         => :makes(:class_method)
  "builtins.property"            => :makes(:property)
  "functools.cached_property"    => :caches_property
  "functools.cache"              => :caches
  "functools.lru_cache"          => :caches_some
  "typing.final"                 => :is_decorator(:plain)
  "abc.abstractmethod" or "functools.total_ordering" => :decorates
  "contextlib.contextmanager" or "contextlib.asynccontextmanager" => :decorates
  "functools.wraps"              => :makes_decorator
  "dataclasses.dataclass"        => :makes_dataclass
  "builtins.list" or "builtins.tuple" or "builtins.set" or "builtins.dict" => :consumes
  "builtins.sorted" or "builtins.sum" or "asyncio.run" => :consumes
  "contextlib.suppress"          => :suppresses
  "contextlib.suppress.__init__" => :sets_suppressed
  "contextlib.ExitStack" or "contextlib.AsyncExitStack" => :makes_exit_stack
  "builtins.getattr"             => :gets_attribute
  "builtins.hasattr"             => :tests_attribute
  "builtins.setattr"             => :sets_attribute
  "builtins.delattr"             => :deletes_attribute
  "builtins.globals" or "builtins.locals" or "builtins.vars" => :reaches_names
  "builtins.exec"                => :runs_text
  "sys.modules" or "sys.meta_path" or "sys._getframe" or "enum.global_enum" => :reaches_modules
  "inspect.currentframe" or "inspect.stack" or "inspect.getmodule" => :reaches_modules
  "importlib.import_module"      => :imports_module
  "builtins.__import__"          => :imports_top_level
  else                           => :unknown
}

// What's also known when each command line is rehearsed apart.
fn behavior_for_commands(path: Str) -> Behavior {
  if click_role(path) is some(role) { return :in_click(role) }

  match path {
    _ if path == parser_class => :makes_parser
    "builtins.dict" => :makes_dict
    "functools.wraps" => :makes_renamer
    "functools.update_wrapper" => :renames
    _ if behavior_of(path) is :unknown and only_reads(path) => :only_reads
    else => behavior_of(path)
  }
}

fn only_reads(path: Str) -> Bool {
  (module, some(name)) = path.cut('.') else return false
  module is "json" | "logging" | "pprint"
    or (module == "builtins" and (not name.has('.') or name == "str.join"))
}

fn Rehearsal.call_outside(edit self, path: Str, arguments: [Passed]) -> Value fails Stop {
  // A launcher has no module that these could act on.
  if @stack.is_empty() { return @skip_call(arguments) }

  first = arguments.first()?.value else Value.unknown
  match @tool.behavior_of(path) {
    :exits => fail @raised(:outside(system_exit))
    :finds_super => @super(arguments) else :unknown
    :makes(descriptor) => if first is :function(closure) {
      :descriptor(descriptor, closure)
    } else {
      :unknown
    }
    :decorates if first is :function(_) | :object(_) => first
    :is_decorator(decorator) => @call_decorator(decorator, arguments)
    :caches if first is :function(_) | :object(_) => @with_cache(first, Cache { size: none })
    :caches_some => @call_lru_cache(arguments)
    :caches_property => match @with_cache(first, Cache { size: none, matching: :by_identity }) {
      :function(closure) => :descriptor(:property, closure)
      else => :unknown
    }
    :makes_decorator => :decorator(:plain)
    :makes_dataclass => @call_dataclass(arguments)
    :makes_dict if arguments.all(argument => argument.passing is :by_name(_)) => {
      _ = @skip_call(untracked(arguments))
      @new_dict(arguments.flat_map(argument => name_and_value(argument)))
    }
    :consumes | :makes_dict if arguments.first()?.passing == :by_position => {
      _ = @resume(first)
      @skip_call([])
    }
    :suppresses => :suppressor(values_of(arguments))
    :sets_suppressed => @call_suppress_init(arguments)
    :makes_exit_stack => @new_exit_stack()
    :gets_attribute => @call_getattr(arguments)
    :tests_attribute => @call_hasattr(arguments)
    :sets_attribute => @call_setattr(arguments)
    :deletes_attribute => {
      [owner, :text(name)] = values_of(arguments) else return @skip_call(arguments)
      @delete_attribute(owner, name)
      :nothing
    }
    :reaches_names if first is :namespace(namespace) => :namespace_dict(namespace)
    :reaches_names => {
      @expose(
        if first is :module(module) { @modules.started(module).scope } else { @module_scope() }
      )
      @unknown_step()
    }
    :runs_text => {
      @expose(@module_scope())
      @expire_literals()
      @unknown_step()
    }
    :imports_module => @call_import_module(arguments)
    :imports_top_level => @call_dunder_import(arguments)
    :makes_parser => {
      _ = @skip_call([])
      :parser(@new_parser(arguments))
    }
    :makes_renamer => :renamer(@name_of(first))
    :renames => @rename(first, @name_of(argument(arguments, 1, "wrapped") else Value.unknown))
    :in_click(role) => @call_click(role, arguments)
    :only_reads => @call_library(split_module(path).1, untracked(arguments))
    :caches | :consumes | :makes_dict | :decorates | :reaches_modules | :unknown =>
      @call_library(split_module(path).1, arguments)
  }
}

fn Rehearsal.call_decorator(edit self, decorator: Decorator, arguments: [Passed]) -> Value
    fails Stop {
  first = arguments.first()?.value else Value.unknown
  match decorator {
    :plain => if first is :function(_) | :object(_) { first } else { @call_library("", arguments) }
    :parameter => {
      _ = @skip_call(untracked(arguments))
      first
    }
  }
}

// The functions and methods that may return an item of a collection, or what they're given.
const item_givers: List<Text> = [
  "cast", "choice", "copy", "deepcopy", "get", "get_nowait", "heappop", "max", "min", "next",
  "partial", "pop", "popleft", "setdefault",
]

// `name` is the last part of the name of a library's function or method.
fn Rehearsal.call_library(edit self, name: Str, arguments: [Passed]) -> Value fails Stop {
  if item_keepers.has(name) { @keep_all(values_of(arguments)) }
  @keep_arguments(arguments, if field_keepers.has(name) { :any_attribute } else { none })
  _ = @skip_call(arguments)
  is_given_code =
    arguments.any(argument => argument.passing is :by_position and argument.value.has_code())
  if is_given_code or item_givers.has(name) { :unknown } else { :foreign(name) }
}

// It's given a class, or options such as init=False, or both.
fn Rehearsal.call_dataclass(edit self, arguments: [Passed]) -> Value fails Stop {
  var writes_init = true
  if arguments.first_where(argument => argument.passing == :by_name("init")) is some(init) {
    writes_init = init.value.is_true() else return @skip_call(arguments)
  }

  match values_of(arguments.filter(argument => argument.passing is not :by_name(_))) {
    [] => if writes_init { :outside("dataclasses.dataclass") } else { :decorator(:plain) }
    [:object(:class(class))] => {
      if writes_init { @write_init(class) }
      @define_in(@classes[class].scope, "__eq__", :unknown)
      :object(:class(class))
    }
    else => @skip_call(arguments)
  }
}

fn untracked(arguments: [Passed]) -> List<Passed> {
  arguments.filter(argument => not argument.value.is_tracked())
}

fn name_and_value(argument: Passed) -> List<Value> {
  :by_name(name) = argument.passing else panic("it's a keyword")
  [:text(name), argument.value]
}
