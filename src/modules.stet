// The modules that one rehearsal has started to load, which Python keeps in sys.modules.
import ./project { Location }
import ./names { ScopeId }

pub type Progress = loading | loaded | failed
pub data Module { location: Location, scope: ScopeId, progress: Progress }

pub type Modules {
  pub readonly by_name: Map<Text, Module> = Map(),
  pub readonly order: List<Text> = [],  // It gains a name each time that a module starts loading.
}
  // No module has started loading twice.
  claim every i in 0..@order.size {
    every j in 0..i { @order[j] != @order[i] }
  }
  claim every name in @order { @by_name.has(name) }
  claim every name, _ in @by_name { @order.has(name) }

// The permission to run a module's body. Only `start` gives one out, and it can't be copied.
pub unique type Ticket { pub readonly name: Text } must finish

pub fn Modules.new() -> Modules { Modules {} }

// Returns none if the module has been started before, however that ended.
pub fn Modules.start(edit self, name: Str, location: Location, scope: ScopeId) -> Ticket? {
  claim (result is none) == (old @by_name).has(name)
  claim if result is some(ticket) { ticket.name == name and @order == old @order + [ticket.name] }
  claim if result is none { identical(self, old self) }

  if @by_name.has(name) { return none }
  @by_name[name] = Module { location, scope, progress: :loading }
  @order.push(name)
  Ticket { name }
}

pub fn Modules.finish(edit self, take ticket: Ticket, progress: Progress) {
  claim @order == old @order
  claim @by_name.get(ticket.name) is some(finished) and finished.progress == progress

  Ticket { name } = take ticket
  edit module = @by_name.get(name) else panic("a ticket comes from start")
  module.progress = progress
}

// The caller has to have imported the module, or to be running its code.
pub fn Modules.started(self, name: Str) -> read Module {
  from self

  @by_name.get(name) else panic("the module has been started")
}

pub fn Modules.is_loading(self, name: Str) -> Bool {
  @by_name.get(name) is some(module) and module.progress is :loading
}

test "a module can't be started again, however its first load ended" {
  var modules = Modules.new()
  location = Location { file: "a.py", folders: [] }
  ticket = modules.start("a", location, 0) else panic("a is new")
  modules.finish(take ticket, each(Progress.all))

  if modules.start("a", location, 1) is some(again) {
    modules.finish(take again, :failed)
    expect false
  }

  expect modules.order == ["a"] and modules.started("a").scope == 0
}
