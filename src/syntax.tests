fn actions(text: Str) -> List<Action> {
  source = Python.parse(text)
  source.blocks[source.body].map(statement => statement.action)
}

test "imports keep their dots and aliases" {
  expect actions("import a.b, c as d\nfrom ..e import f as g") == [
    :import_module("a.b", none),
    :import_module("c", "d"),
    :import_names(Origin { level: 2, path: "e" }, [ImportedName { name: "f", alias: "g" }]),
  ]
}

test "each name's definitions are found" {
  source = Python.parse("import a.b\nx, (y, *z) = a.b\nx = 2\na.w = 3")
  expect source.definitions.map((name, sites) => "{name}: {sites.map(site => site.line)}")
    == ["a: [1]", "x: [2, 3]", "y: [2]", "z: [2]"]
}

test "a file's declared encoding and line endings are honored" {
  source = Python.parse(concat(["# coding: latin-1\r\nprice = '", [0xa3], "'\r\n"]))
  expect source.lines[1] == "price = '£'"
}

test "what Python can't parse is refused" {
  expect Python.parse("x = 1\ndef (") fails InvalidSyntax { message: "line 2: invalid syntax" }
  expect Python.parse([0xff, 0xfe]) fails InvalidSyntax { .. }
  expect Python.parse(each("return", "break", "def f():\n  from a import *")) fails InvalidSyntax {
    ..,
  }

  expect Python.parse([0]) fails InvalidSyntax { .. }
  expect Python.parse("x = 1" + " + 1".repeat(100_000)) fails InvalidSyntax { .. }
}

test "a long chain that Python accepts is accepted" {
  expect Python.parse("x = a" + " + a".repeat(2_500)).expressions.size == 5_001
}

test "any bytes are parsed or refused" (contents: List<u8>) {
  _ = Python.parse(contents) catch InvalidSyntax(_) { return }
}
