#!/bin/sh
# A call with no size test mustn't compile, since a pass that doubles a value would fill the memory.
set -e
mkdir -p tmp
program=tmp/size_test_required.stet
trap 'rm -f "$program"' EXIT

# Compiles a program that calls the function $1, with $2 after its meaning check. It's never run.
compile() {
  cat > "$program" <<END
import fixcheck

fn escape(text: Text) -> Text { text.replace("'", "''") }

pub fn is_short(text: Text) -> Bool { text.size <= 1000 }

fn main() {
  passes = [fixcheck.Pass<Text> { name: "escape", apply: escape }]
  samples: List<Text> = ["it's"]
  _ = fixcheck.$1(passes, samples, (_, value) => not value.contains("!")$2)
}
END
  output=$(stet check "$program" 2>&1)
}

status=0
for call in check try_order; do
  # The size test is all that the refused programs lack.
  if ! compile $call ", fixcheck.Limits<Text> { is_small_enough: is_short }"; then
    echo "$call was refused with a size test: $output"
    exit 1
  fi

  for limits in \
    "" \
    ", fixcheck.Limits<Text> {}" \
    ", fixcheck.Limits<Text> { max_steps: 5, max_explored: 5, max_followed: 5, max_orders: 5 }" \
    ", fixcheck.Limits<Text> { is_small_enough: none }"
  do
    if compile $call "$limits"; then
      echo "$call was accepted with no size test: $call(passes, samples, keeps_meaning$limits)"
      status=1
    fi
  done
done

exit $status
