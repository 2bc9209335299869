// The subcommands that each argparse parser or click group has been given so far.
import ./names { Value }
import ./outcome { Place }

pub type MenuId = Int

// A subcommand's parser or command, and the menu of its own subcommands.
pub data Entry { value: Value, menu: MenuId }

// A line that may add subcommands with names that aren't known. With no menu, they may go on any.
type Gap { menu: MenuId?, place: Place }

pub type Menus {
  gaps: List<Gap> = [],
  entries: List<Map<Text, Entry>> = [],
  pub readonly offered: Set<Text> = Set(),  // The words that could come next on the command line.
  is_taken: Bool = false,  // The command line has been read by what it's meant for.
  lost_reading: Place? = none,  // The first line where one that was lost sight of may have read it.
  gaps_met: List<Place> = [],  // Those in or below a menu that has been offered.
}

pub fn Menus.new() -> Menus { Menus {} }

pub fn Menus.add_menu(edit self) -> MenuId {
  @entries.push(Map())
  @entries.size - 1
}

pub fn Menus.add(edit self, menu: MenuId, name: Str, take entry: Entry) {
  @entries[menu][name] = entry
}

pub fn Menus.add_gap(edit self, menu: MenuId?, take place: Place) {
  @gaps.push_unique(Gap { menu, place })
}

pub fn Menus.take_command_line(edit self) { @is_taken = true }

// Returns whether it's the first.
pub fn Menus.add_lost_reading(edit self, take place: Place) -> Bool {
  if @lost_reading is not none { return false }
  @lost_reading = place
  true
}

// Whether this line has kept subcommands of the command line from being listed.
pub fn Menus.hides_subcommands(self, place: Place) -> Bool {
  @gaps_met.has(place) or (@lost_reading == place and not @is_taken)
}

pub fn Menus.names(self, menu: MenuId) -> List<Text> { @entries[menu].keys() }

pub fn Menus.find(self, menu: MenuId, name: Str) -> Entry? { copy (try @entries[menu].get(name)) }

// Called when the parser or group that has this menu reads the command line.
pub fn Menus.offer(edit self, top: MenuId, words: [Text]) {
  below = @reachable(top)
  for gap in @gaps {
    if gap.menu is none or gap.menu is some(owner) and below.has(owner) {
      @gaps_met.push_unique(gap.place)
    }
  }

  // A parser that has no subcommands may only be reading a few options first.
  if not @entries[top].is_empty() or not @gaps_met.is_empty() { @take_command_line() }

  var menu = top, passed = Set<MenuId>()
  for word in words {
    passed.add(menu)
    menu = (@find(menu, word) else return).menu
  }

  // A menu that's inside itself would give command lines without end.
  if not passed.has(menu) { @offered.extend(@names(menu)) }
}

fn Menus.reachable(self, top: MenuId) -> Set<MenuId> {
  var found = Set<MenuId>(), pending: List<MenuId> = [top]
  while pending.pop() is some(menu) {
    if found.add(menu) { pending.append(@entries[menu].map((_, entry) => entry.menu)) }
  }

  found
}
