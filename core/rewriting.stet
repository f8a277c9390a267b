// Passes, and the record of what they did to a value.

// A rewrite, which returns its argument unchanged where it has nothing to do.
pub data Pass<T: Key + Copy + Owned> { name: Text, apply: fn(T) -> T }

// One change: the name of the pass that made it, and the value that came out.
pub data Step<T: Key + Copy + Owned> { pass: Text, value: T }

// A value, and the changes that were made to it in turn. Passes that did nothing are left out.
pub data Trace<T: Key + Copy + Owned> { start: T, steps: List<Step<T>> = [] }

// The value after the first `count` steps.
pub fn Trace.after(self, count: Int) -> read T {
  require 0 <= count <= @steps.size

  if count == 0 { @start } else { @steps[count - 1].value }
}

pub fn Trace.end(self) -> read T { @after(@steps.size) }

// The name of the pass that made each step.
pub fn Trace.passes(self) -> List<Text> { @steps.map(step => step.pass) }

// The part of the trace between two counts of steps.
pub fn Trace.part(self, from: Int, to: Int) -> Trace<T> {
  require 0 <= from <= to <= @steps.size

  Trace { start: @after(from), steps: copy @steps[from..to] }
}
