// The subcommands that each argparse parser or click group has been given so far.
import ./names { Value }

pub type MenuId = Int

// A subcommand's parser or command, and the menu of its own subcommands.
pub data Entry { value: Value, menu: MenuId }

pub type Menus {
  entries: List<Map<Text, Entry>> = [],
  pub readonly offered: Set<Text> = Set(),  // The words that could come next on the command line.
}

pub fn Menus.new() -> Menus { Menus {} }

pub fn Menus.add_menu(edit self) -> MenuId {
  @entries.push(Map())
  @entries.size - 1
}

pub fn Menus.add(edit self, menu: MenuId, name: Str, take entry: Entry) {
  @entries[menu][name] = entry
}

pub fn Menus.find(self, menu: MenuId, name: Str) -> Entry? { copy (try @entries[menu].get(name)) }

// Called when the parser or group that has this menu reads the command line.
pub fn Menus.offer(edit self, top: MenuId, words: [Text]) {
  var menu = top, passed = Set<MenuId>()
  for word in words {
    passed.add(menu)
    menu = (@find(menu, word) else return).menu
  }

  // A menu that's inside itself would give command lines without end.
  if not passed.has(menu) { @offered.extend(@entries[menu].keys()) }
}
