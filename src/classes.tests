import ./samples { at_risk, broken_at, in_cycle, outcome_of }

test "a method that's called during loading is rehearsed" {
  expect in_cycle(
    each(
      "class C:\n  def __init__(self): a.LATE\nC()",
      "class C:\n  def __new__(cls): a.LATE\nC()",
      "class C:\n  def __call__(self, m): m.LATE\nC()(a)",
      "class C:\n  def f(self, m): m.LATE\nC().f(a)",
      "class C:\n  def f(self, m): m.LATE\nC.f(None, a)",
      "class C:\n  f = staticmethod(lambda m: m.LATE)\nC().f(a)",
      "class C:\n  f = classmethod(lambda cls, m: m.LATE)\nC.f(a)",
      "class C:\n  f = property(lambda self: a.LATE)\nC().f",
    )
  ) == broken_at([4, 3])
}

test "hooks run when a class is defined" {
  expect in_cycle(
    each(
      "class B:\n  def __init_subclass__(cls, m): m.LATE\nclass C(B, m=a): pass",
      "class M(type):\n  def __new__(meta, *rest): a.LATE\nclass C(metaclass=M): pass",
      "class M(type):\n  def __init__(cls, *rest): a.LATE\nclass C(metaclass=M): pass",
    )
  ) == broken_at([4, 3])
}

test "a method that isn't the one called never causes a failure" {
  base = "class B:\n  def f(self): a.LATE\n"
  expect in_cycle(
    base + each(
      "B()",
      "class C(B):\n  def f(self): pass\nC().f()",
      "class C(dict, B): pass\nC().f()",
      "class L(B): pass\nclass R(B):\n  def f(self): pass\nclass C(L, R): pass\nC().f()",
      "b = B()\nb.f = print\nb.f()",
      "B().missing",
      "class C:\n  def __init_subclass__(cls): a.LATE",
    )
  ) == "ok"
}

test "inherited methods and super are followed" {
  base = "class B:\n  def f(self): a.LATE\nclass C(B):\n"
  expect in_cycle(base + "  pass\nC().f()") == broken_at([6, 3])
  expect in_cycle(base + "  def f(self): {each("super()", "super(C, self)")}.f()\nC().f()")
    == broken_at([6, 5, 3])
}

test "a method doesn't see its class's names" {
  expect in_cycle("class C:\n  a = None\n  def f(self): a.LATE\nC().f()") == broken_at([5, 4])
}

test "a flag on an object isn't relied on" {
  expect in_cycle("class C:\n  eager = True\nif C.eager: a.LATE") == at_risk([4])
}

test "a method's frame is named after its class" {
  verdict = outcome_of("## main.py\nclass C:\n  def f(self): x\nC().f()").verdict
  expect verdict is :fails_at(finding)
    and finding.stack.map(frame => frame.title) == ["__main__", "__main__.C.f()"]
}

test "a dataclass has an __init__ of its own, and only that calls __post_init__" {
  base = "from dataclasses import dataclass\nclass B:\n  def __init__(self): "
  expect in_cycle(base + "a.LATE\n@dataclass\nclass C(B): pass\nC()") == "ok"
  expect in_cycle(base + "pass\n@dataclass\nclass C(B):\n  def __post_init__(self): a.LATE\nC()")
    == broken_at([8, 7])
  expect in_cycle("class C:\n  def __post_init__(self): a.LATE\nC()") == "ok"
}

test "a name that starts with two underscores is private to its class" {
  code = "class B:\n  def f(self): self.__g()\n  def __g(self): BASE\nclass C(B):\n  def __g(self): OWN\nC().f()"
  expect in_cycle(code.replace("BASE", "pass").replace("OWN", "a.LATE")) == "ok"
  expect in_cycle(code.replace("BASE", "a.LATE").replace("OWN", "pass")) == broken_at([7, 3, 4])
  expect in_cycle("_C__m = a\nclass _C:\n  def f(self, __x): __m.LATE\n_C().f(1)")
    == broken_at([5, 4])
}

test "methods are looked up in Python's order when two bases share a class" {
  expect in_cycle("""
    class Shared:
      def f(self): pass
    class Other:
      def f(self): a.LATE
    class L(Shared, Other): pass
    class R(Shared): pass
    class C(L, R): pass
    C().f()
    """)
    == "ok"
}

test "a __post_init__ that's a dataclass's own __init__ comes to an end" {
  base = "import dataclasses\n@dataclasses.dataclass\nclass B:\n  def __post_init__(self): pass\n"
  expect in_cycle(base + "class C(B): __post_init__ = B.__init__\nC()") == "ok"
}

test "an object that may be either of two is still followed if they're of one class" {
  class = "class C:\n  def f(self): a.LATE\n"
  expect in_cycle(class + each("(C() if input() else C()).f()", "(C().f if input() else C().f)()"))
    == broken_at([4, 3])
}
