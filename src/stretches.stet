// Which code did something, and so which other code can rely on its having been done.
import ./names { Value }

// Code that's sure to run, or one stretch of code that only may. Each of those has its own number.
pub type Stretch = sure | doubtful(number: Int)

pub fn Stretch.runs_whenever(self, other: Stretch) -> Bool { self is :sure or self == other }

// Whether it's sure to run, given that something that was made in the other stretch exists at all.
pub fn Stretch.is_certain_given(self, made_in: Stretch) -> Bool { self == made_in }

// What this stretch counts as, for changes to something that was made in the other.
pub fn Stretch.given(self, made_in: Stretch) -> Stretch {
  if @is_certain_given(made_in) { :sure } else { self }
}

// The value that a variable, an attribute or a default was given last, and the code that gave it.
pub data Assignment { value: Value, made_in: Stretch }

test "what doubtful code did can only be relied on inside it" {
  (first, second) = (Stretch.doubtful(1), Stretch.doubtful(2))
  expect first.runs_whenever(first) and Stretch.sure.runs_whenever(first)
  expect not first.runs_whenever(each(second, Stretch.sure))
}

test "a change is sure if it's in the stretch that made what it changes" {
  (first, second) = (Stretch.doubtful(1), Stretch.doubtful(2))
  expect first.given(first) is :sure
  expect first.given(each(second, Stretch.sure)) == first
}
