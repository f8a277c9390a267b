// What a check returns.
import ./exploring { Coverage }
import ./interactions { Interaction }

pub data Report<T: Key + Copy + Owned> {
  // Each pair in which the second pass had nothing to do until the first one ran.
  enables: List<Interaction<T>>,
  // Each pair in which the second pass restored exactly what the first one was given.
  undoes: List<Interaction<T>>,
  // One for each sample. Where it's partial, there may be more to find than is listed here.
  coverage: List<Coverage>,
  // The passes that weren't seen to change anything, so the samples say nothing about them.
  idle_passes: List<Text>,
}
