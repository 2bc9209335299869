// Other orders of loading. Doubtful code is rehearsed as if it ran, so its imports may enter a
// cycle from the side that works. The script is then rehearsed again without that code.
part of rehearsal

// Each stretch that's left out may double the rehearsals.
const max_other_orders = 32

type Orders {
  omitted: List<Int>,  // The stretches of doubtful code that are taken not to run.
  detours: List<Detour> = [],
  cycles_closed: Int = 0,  // How often a half-loaded module has been imported from outside it.
}

// A stretch of doubtful code that loaded a cycle. The scopes that it made are numbered in a row.
type Detour {
  doubt: Int,
  first_scope: ScopeId,
  end_scope: ScopeId,
  is_imported_later: Bool = false,
}

// Called for an import of a module that has been started already.
fn Rehearsal.revisit(edit self, name: Str) {
  scope = @modules.started(name).scope
  for edit detour in @orders.detours {
    if detour.first_scope <= scope < detour.end_scope { detour.is_imported_later = true }
  }

  // A package starts before its own modules in any order.
  importer = @scopes[(@stack.last() else return).scope].module
  if @modules.is_loading(name) and not "{importer}.".starts_with("{name}.") {
    @orders.cycles_closed += 1
  }
}

// What to leave out next. Each set is reached just once, by adding its stretches in order.
fn Orders.next_omissions(self) -> List<List<Int>> {
  @detours
    .filter(detour => detour.is_imported_later and @omitted.all(doubt => doubt < detour.doubt))
    .map(detour => @omitted + [detour.doubt])
}

type OtherOrders = all_work | risky(Risk) | too_many

// Tries leaving out one stretch, then two, and so on.
fn try_other_orders(project: Project, launch: Launch, first: Rehearsal) -> OtherOrders {
  var omissions = first.orders.next_omissions(), tried = 0
  while tried < omissions.size {
    if tried == max_other_orders { return :too_many }

    var other = Rehearsal.new(project, launch, omissions[tried])

    // However it ends, each cycle that breaks after an omission is among its risks.
    other.start_script(launch) catch _ {}
    if other.risks.first() is some(risk) { return :risky(risk) }
    omissions.append(other.orders.next_omissions())
    tried += 1
  }

  :all_work
}
