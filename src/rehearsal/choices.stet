// Follows the chosen subcommand through comparisons, and through collections that are written out.
// These are only looked into for the choice, so other code is rehearsed as it is with no commands.
part of rehearsal

type Collection {
  kind: CollectionKind,
  items: List<Value>,  // A dict's are its keys.
  scope: ScopeId,      // Where it was written.
  state: CollectionState = :intact,
  menu: MenuId? = none,  // That of the click group that has this dict as its commands.
}

type CollectionKind = tuple | list | set | dict(values: List<Value>)
type CollectionState = intact | may_have_changed | changed
type Item = found(Value) | missing | unknown

fn Rehearsal.new_collection(
  edit self,
  take kind: CollectionKind,
  take items: List<Value>,
) -> Value {
  if items.is_empty() { return :unknown }

  scope = @stack.last()?.scope else return :unknown
  @tool.add_collection(Collection { kind, items, scope }) else :unknown
}

fn Rehearsal.new_dict(edit self, keys_and_values: [Value]) -> Value {
  var keys = List<Value>(), values = List<Value>()
  for pair in keys_and_values.chunks(2) {
    keys.push(pair[0])
    values.push(pair[1])
  }

  @hash_keys(keys)
  dict = @new_collection(:dict(values), keys)
  @keep_dict_values(dict, keys, values)
  dict
}

// Literals can't raise an error here, so a `try` that looks up a handler is still certain.
fn Rehearsal.hash_keys(edit self, keys: [Value]) {
  if not (@tool.may_have_subcommands and keys.all(key => key.is_literal())) { _ = @unknown_step() }
}

fn Rehearsal.change(edit self, value: Value) {
  @note_new_commands(value)
  if value is :namespace_dict(namespace) { @tool.namespaces[namespace].open() }
  if value is :collection(id) and @tool.collections[id].kind is not :tuple {
    @tool.collections[id].state = :changed
  }
}

fn Collection.let_go(edit self) {
  if @state is :intact and @kind is not :tuple { @state = :may_have_changed }
}

fn Rehearsal.collection_method(edit self, owner: Value, name: Str) -> Value {
  if name == "get" and owner is :collection(id) { return :getter(id) }
  if name != "keys" and owner is :collection(id) { @release_handlers(id) }
  if name is not "copy" | "count" | "get" | "index" | "items" | "keys" | "values" { @change(owner) }

  @unknown_member(name)
}

// A function that isn't followed may change a module's collection by its name.
fn Rehearsal.state_of(self, id: CollectionId) -> CollectionState {
  collection = @tool.collections[id]
  scope = @scopes[collection.scope]
  if collection.state is not :intact or collection.kind is :tuple or scope.kind is not :module(_) {
    return collection.state
  }

  is_named = @tool.late_changes.any(name => scope.names.values.get(name) == Value.collection(id))
  if is_named { :may_have_changed } else { :intact }
}

// A dict's items are its keys.
fn Rehearsal.written_items(self, value: Value) -> List<Value>? {
  match value {
    :collection(id) if @state_of(id) is :intact => @tool.collections[id].items
    :empty => List<Value>()
    else => none
  }
}

fn Rehearsal.tuple_items(self, value: Value) -> List<Value>? {
  :collection(id) = value else return none
  if @tool.collections[id].kind is :tuple { @tool.collections[id].items } else { none }
}

fn Rehearsal.add_choice(edit self, value: Value) {
  if not value.is_unknown() and value is not :perhaps(_) { @tool.choices.add(value) }
}

fn Rehearsal.is_choice(self, value: Value) -> Bool {
  @tool.choices.has(value)
    or @tuple_items(value) is some(items) and items.any(item => @tool.choices.has(item))
}

// Each of these returns none if only a real run could tell.
fn Rehearsal.compare(self, first: Value, second: Value) -> Bool? {
  if @is_choice(first) or @is_choice(second) {
    @are_equal(first, second)
  } else {
    first.equals(second)
  }
}

fn Rehearsal.are_equal(self, first: Value, second: Value) -> Bool? {
  (some(left), some(right)) =
    (@tuple_items(first), @tuple_items(second)) else return @are_plainly_equal(first, second)

  if left.size != right.size { return false }
  are_all_true(List.filled_by(left.size, at => @are_plainly_equal(left[at], right[at])))
}

fn Rehearsal.are_plainly_equal(self, first: Value, second: Value) -> Bool? {
  if first is :collection(_) and second.is_literal()
      or first.is_literal() and second is :collection(_) {
    return false
  }

  @are_same(first, second, :by_equality)
}

fn Rehearsal.has_choice(self, container: Value, item: Value) -> Bool? {
  if not @is_choice(item) { return none }
  if container is :text(whole) and item is :text(part) { return whole.contains(part) }

  :collection(id) = container else return none
  if @state_of(id) is not :intact { return none }
  is_any_true(@tool.collections[id].items.map(other => @are_equal(item, other)))
}

fn is_any_true(answers: [Bool?]) -> Bool? {
  if answers.has(true) { true } else if answers.has(none) { none } else { false }
}

fn are_all_true(answers: [Bool?]) -> Bool? {
  if answers.has(false) { false } else if answers.has(none) { none } else { true }
}

fn Rehearsal.find_item(self, collection: Collection, key: Value) -> Item {
  :dict(values) = collection.kind else {
    :constant(spelling, _) = key else return :unknown
    return :found(collection.items.get(spelling.to_int() else return :unknown) else return :unknown)
  }

  // The last of two equal keys wins.
  for at, other in reverse collection.items {
    if (@are_equal(key, other) else return :unknown) { return :found(values[at]) }
  }

  :missing
}

// What the choice selects counts as the choice too.
fn Rehearsal.look_up_item(edit self, id: CollectionId, key: Value) -> Item {
  if key is :perhaps(inner) {
    @release_handlers(id)
    return if @look_up_item(id, inner) is :found(value) {
      :found(:perhaps(value))
    } else {
      :unknown
    }
  }

  if key.is_unknown() { return :unknown }

  is_chosen = @is_choice(key) or @tool.choices.has(:collection(id))
  item = @find_item(@tool.collections[id], key)
  if not is_chosen and not (item is :found(value) and value.is_tracked()) { return :unknown }

  match (@state_of(id), item) {
    (:intact, _) => {
      if is_chosen and item is :found(value) { @add_choice(value) }
      item
    }
    (:may_have_changed, :found(value)) => :found(:perhaps(value))
    else => :unknown
  }
}

fn Rehearsal.subscript(edit self, owner: Value, key: Value) -> Value fails Stop {
  // As in `Stack[int]`.
  if owner is :object(:class(_)) { return @foreign_step("") }

  :collection(id) = owner else return @unknown_step()
  match @look_up_item(id, key) {
    :found(value) => value
    :missing => fail no_handler("builtins.KeyError")
    :unknown => @unknown_item(id)
  }
}

fn Rehearsal.call_getter(edit self, id: CollectionId, arguments: [Passed]) -> Value {
  if arguments.any(argument => argument.passing is not :by_position) { return @unknown_step() }
  match @look_up_item(id, arguments.first()?.value else Value.unknown) {
    :found(value) => value
    :missing => {
      default = arguments.get(1)?.value else Value.nothing
      @add_choice(default)
      default
    }
    :unknown => @unknown_item(id)
  }
}

fn Rehearsal.unknown_item(edit self, id: CollectionId) -> Value {
  @release_handlers(id)
  @unknown_step()
}

fn no_handler(class: Str) -> Stop {
  :raised(Exception { class: :outside(class), cause: :no_handler })
}
