// The names that a module, a class or a call has defined so far, and what's known of their values.

pub type ScopeId = Int

pub type Value =
  | unknown
  | module(Text)   // One of the project's, by its dotted name.
  | outside(Text)  // A builtin or something from another library, such as "os.path".

pub type Names { pub readonly values: Map<Text, Value> = Map() }

// The evidence that a name wasn't defined when it was needed. Only `look_up` can make it, and a
// failure can't be reported without it.
pub type Absent { pub readonly name: Text }

pub type Lookup = found(Value) | absent(Absent)

pub fn Names.new() -> Names { Names {} }

pub fn Names.look_up(self, name: Str) -> Lookup {
  claim (result is :absent(_)) == not @values.has(name)
  claim if result is :absent(absent) { absent.name == name }

  if @values.get(name) is some(value) { :found(value) } else { :absent(Absent { name }) }
}

pub fn Names.define(edit self, name: Str, take value: Value) {
  claim every other: Text {
    @values.has(other) == (other == name or (old @values).has(other))
  }

  @values[name] = value
}

pub fn Names.delete(edit self, name: Str) {
  claim every other: Text {
    @values.has(other) == (other != name and (old @values).has(other))
  }

  @values.retain((other, _) => other != name)
}

test "a name is there from its definition until it's deleted" {
  var names = Names.new()
  expect names.look_up("a") is :absent(_)
  names.define("a", :module("m"))
  expect names.look_up("a") is :found(:module("m")) and names.look_up("b") is :absent(_)
  names.delete("a")
  expect names.look_up("a") is :absent(_)
}
