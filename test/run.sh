#!/bin/sh
# Tries the built program, $PROGRAM, on real files and on large projects. It runs in an empty folder.
set -eu

# Runs the program, saves what it prints in the file out, and checks its exit code.
expect_exit() {
  expected=$1
  shift
  code=0
  "$PROGRAM" "$@" > out 2>&1 || code=$?
  [ "$code" = "$expected" ] || { echo "$*: exited with $code, not $expected"; tail out; exit 1; }
}

expect_text() {
  grep -qF -- "$1" out || { echo "expected '$1', but got:"; tail out; exit 1; }
}

# Prints the README's indented block that begins with this line.
project=$(dirname "$0")/..
readme_block() {
  awk -v first="    $1" '$0 == first { found = 1 } found && $0 == "" { exit } found { print substr($0, 5) }' "$project/README.md"
}

# The README's examples print what it says, and its mended file mends them.
cp -r "$project/example" example
for arguments in 'example' '--commands example example/manage.py'; do
  expect_exit 1 $arguments
  readme_block "\$ tmp/main $arguments" | sed 1d | diff - out
done
readme_block 'class Job:' > example/ops/jobs.py
expect_exit 0 --commands example
printf '%s: ok\n' deploy.py manage.py 'manage.py alert' 'manage.py nightly' nightly.py | diff - out
python3 -B example/nightly.py > /dev/null

# None of the project's code is run, and no file is changed.
mkdir risky
printf 'import helper\nopen("%s/risky/ran", "w")\n' "$PWD" > risky/main.py
printf 'import os\nos.remove("%s/risky/main.py")\n' "$PWD" > risky/helper.py
ls -lR --full-time risky > before
expect_exit 0 risky
ls -lR --full-time risky | diff before -

# A link to a file in the project is followed. Other links are never taken for success, and a pipe
# doesn't hang the program.
mkdir links elsewhere
echo 'X = 1' > links/real.py
ln -s real.py links/alias.py
ln -s nowhere.py links/dangling.py
ln -s ../elsewhere links/folder
mkfifo links/pipe
ln -s pipe links/to_pipe
ln -s loop.py links/loop.py
ln -s pipe links/to_pipe.py
echo 'from alias import X' > links/main.py
expect_exit 0 links links/main.py
for module in dangling folder loop to_pipe; do
  echo "import $module" > links/main.py
  expect_exit 2 links links/main.py
done

# Nor is a pyproject.toml that can't be read taken for one that's absent.
mkdir installs
: > installs/run.py
expect_exit 0 --commands installs
for make in mkdir mkfifo 'ln -s nowhere' 'ln -s ../before' 'ln -s pyproject.toml'; do
  $make installs/pyproject.toml
  expect_exit 2 --commands installs
  expect_text "pyproject.toml: can't be rehearsed"
  rm -r installs/pyproject.toml
done

# A folder is excluded however it's named, and a link to a file counts by where the link is.
mkdir -p mixed/old/deep
echo 'import old.shared' > mixed/run.py
echo 'print "retired"' > mixed/old/deep/fix.py
ln -s ../run.py mixed/old/shared.py
ln -s nowhere.py mixed/old/dangling.py
ln -s old mixed/retired
for folder in old ./old/ old/deep/.. retired "$PWD/mixed/old"; do
  (cd mixed && "$PROGRAM" --exclude "$folder" .) > out
  echo 'run.py: ok' | diff - out
done

# Large files with no dot in their names are no scripts, unless they're Python that tests for __main__.
mkdir dotless
python3 - <<'PYTHON'
open("dotless/program", "wb").write(b"\0'__main__'" * 5_000_000)
open("dotless/log", "w").write("12:00 '__main__' has started\n" * 2_000_000)
for name, padding in ("first", 65_510), ("second", 65_515), ("third", 1_048_552):
    open(f"dotless/{name}", "w").write("#" * padding + "\nif __name__ == '__main__': pass\n")
PYTHON
expect_exit 0 dotless
printf '%s: ok\n' first second third | diff - out

# A cycle through nearly as many modules as Python allows frames, with deep code at its far end.
mkdir deep
python3 - <<'PYTHON'
for i in range(990):
    open(f"deep/m{i}.py", "w").write(f"try:\n  if True:\n    import m{i + 1}\nfinally: pass\nX = 1\n")
branches = "".join(f"elif input() == {i}: pass\n" for i in range(500))
open("deep/m990.py", "w").write(f"import m0\nif input(): pass\n{branches}m0.X{' + 1' * 2000}\n")
open("deep/main.py", "w").write("import m0\n")
PYTHON
expect_exit 1 deep
expect_text "m0 is half-loaded, and hasn't defined X yet"

# 3,000 modules that import each other, from 50 scripts.
mkdir -p wide/p
python3 - <<'PYTHON'
open("wide/p/__init__.py", "w")
for i in range(3000):
    others = [other for other in (i // 2, 2 * i + 1, 2 * i + 2) if other < 3000]
    imports = "".join(f"from . import m{other}\n" for other in others)
    open(f"wide/p/m{i}.py", "w").write(f"{imports}class C:\n  def f(self): return m{i // 2}\nC().f()\n")
for i in range(50):
    open(f"wide/run{i}.py", "w").write(f"import p.m{i * 60}\n")
PYTHON
expect_exit 0 wide
[ "$(grep -c ': ok$' out)" = 50 ]

# The same beside 1,000 excluded folders, whose files would each fail or hide a script.
mv out expected
python3 - <<'PYTHON'
import os
for i in range(1000):
    os.mkdir(f"wide/old{i}")
    open(f"wide/old{i}/fix.py", "w").write("print 'retired'\n")
    open(f"wide/old{i}/run.py", "w").write(f"import run{i % 50}\nraise KeyError\n")
PYTHON
expect_exit 0 $(printf -- '--exclude %s ' wide/old*) wide
diff expected out

# A tool with 1,000 subcommands, of which just the last enters a cycle from the side that breaks.
mkdir tool
python3 - <<'PYTHON'
commands = "".join(f"sub.add_parser('c{i}')\n" for i in range(1000))
modules = "".join(f"  'c{i}': 'alerts',\n" for i in range(999))
open("tool/tool.py", "w").write(
    "import argparse, importlib\nparser = argparse.ArgumentParser()\n"
    f"sub = parser.add_subparsers(dest='command', required=True)\n{commands}MODULES = {{\n{modules}}}\n"
    "importlib.import_module(MODULES.get(parser.parse_args().command, 'jobs'))\n"
)
open("tool/jobs.py", "w").write("import alerts\nJob = 1\n")
open("tool/alerts.py", "w").write("import jobs\njobs.Job\n")
PYTHON
expect_exit 1 --commands tool tool/tool.py
expect_text "tool.py c999: broken cycle"
[ "$(grep -c ': ok$' out)" = 1000 ]
