import ./samples { at_risk, broken_at, in_cycle }

const imports = "import asyncio, contextlib, dataclasses, functools\n"

test "the standard decorators don't hide a call" {
  decorator = each("functools.cache", "functools.lru_cache(maxsize=2)", "functools.wraps(print)")
  expect in_cycle(imports + "@{decorator}\ndef f(): a.LATE\nf()") == broken_at([5, 4])
  expect in_cycle(imports + "@{decorator}\ndef f(): a.LATE") == "ok"
  expect in_cycle(imports + "@dataclasses.dataclass\nclass C:\n  def f(self): a.LATE\nC().f()")
    == broken_at([6, 5])
}

test "a generator or a coroutine is rehearsed when it's run" {
  expect in_cycle(imports + "def f(): yield a.LATE\nlist(f())") == broken_at([4, 3])
  expect in_cycle(imports + "async def f(): a.LATE\nasync def g(): await f()\nasyncio.run(g())")
    == broken_at([5, 4, 3])
  expect in_cycle("def f(): yield a.LATE\n" + each("next(f())", "for _ in f(): break"))
    == at_risk([3, 2])
}

test "a with statement enters its context, and runs its body" {
  expect in_cycle("with open('x') as f, open('y') as (g, h): f, g, a.LATE") == broken_at([2])
  expect in_cycle("class C:\n  def __enter__(self): a.LATE\nwith C(): pass") == broken_at([4, 3])
}

test "suppress catches the errors that it names" {
  expect in_cycle(
    imports + "with contextlib.suppress(AttributeError): {each("", "input() and ")}a.LATE"
  ) == "ok"
  expect in_cycle(imports + "with contextlib.suppress(KeyError): a.LATE") == broken_at([3])
}

test "the project's own context manager only lowers the verdict if it could swallow the error" {
  exit = "class C:\n  def __exit__(self, *error): return "
  expect in_cycle(exit + "True\nwith C(): a.LATE") == at_risk([4])
  expect in_cycle(exit + "False\nwith C(): a.LATE") == broken_at([4])

  generator = imports + "@contextlib.contextmanager\ndef c():\n  try: yield\n  "
  expect in_cycle(generator + "except Exception: pass\nwith c(): a.LATE") == at_risk([7])
  expect in_cycle(generator + "finally: pass\nwith c(): a.LATE") == broken_at([7])
}

test "a function is still followed once a standard decorator has wrapped it" {
  expect in_cycle(
    each(
      "class B:\n  @classmethod\n  def __init_subclass__(cls): a.LATE\n\nclass C(B): pass",
      "class C:\n  @staticmethod\n  def __new__(cls): a.LATE\n\nC()",
      "class C:\n  @property\n  def x(self): a.LATE\n  x = x.setter(print)\nC().x",
      "import functools\n@functools.lru_cache(128)\ndef f(): a.LATE\n\nf()",
    )
  ) == broken_at([6, 4])
}

test "a context manager's methods are called as Python calls them" {
  both = "class C:\n  def __enter__(self): SYNC\n  async def __aenter__(self): ASYNC\n  async def __aexit__(*_): pass\n"
  code = imports + both + "async def f():\n  async with C(): pass\nasyncio.run(f())"
  expect in_cycle(code.replace("ASYNC", "pass").replace("SYNC", "a.LATE")) == "ok"
  expect in_cycle(code.replace("ASYNC", "a.LATE").replace("SYNC", "pass")) == broken_at([9, 8, 5])

  exit = "class C:\n  def __enter__(_): pass\n  def __exit__(*_): a.LATE\n"
  expect in_cycle(exit + "with C(): exit()") == broken_at([5, 4])
  expect in_cycle(exit.replace("a.LATE", "exit(1)") + "with C(): a.LATE") == broken_at([5])
}

test "an error is swallowed by suppress in an ExitStack, a subclass or a generator" {
  code = each(
    "with ExitStack() as stack:\n  stack.enter_context(suppress(ERROR))\n\n  a.LATE",
    "class quiet(suppress): pass\n\nwith quiet(ERROR):\n  a.LATE",
    "@contextmanager\ndef quiet():\n  with suppress(ERROR): yield\nwith quiet(): a.LATE",
  )
  whole = "from contextlib import ExitStack, contextmanager, suppress\n{code}"
  expect in_cycle(whole.replace("ERROR", "KeyError")) == broken_at([6])
  expect in_cycle(whole.replace("ERROR", "AttributeError")) == "ok"
}

test "a cached function's body isn't run again for the same arguments" {
  cached = imports + "@functools.cache\ndef f(_): ON and a.LATE\nON = False; f('x'); ON = True\n"
  expect in_cycle(cached + "f('y')") == broken_at([6, 4])
  expect in_cycle(cached + "f('x')") == "ok"
  expect in_cycle(cached + "f(input())") == at_risk([6, 4])
}
