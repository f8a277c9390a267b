// What a check returns.
import ./exploring { Coverage }

pub data Report {
  // One for each sample. Where it's partial, there may be more to find than is listed here.
  coverage: List<Coverage>,
  // The passes that weren't seen to change anything, so the samples say nothing about them.
  idle_passes: List<Text>,
}
