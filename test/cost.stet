// Measures calls for the scripts beside this file. `stet eval --cost` counts work and heap bytes,
// so a busy machine can't change a result.

import exec

pub data Cost { work: Int, bytes: Int }

// Measures a call of one of a script's functions, which has to return true.
pub fn measure(script: Str, call: Str) -> Cost {
  run = exec.run(exec.any_command(["stet", "eval", script, "--cost", call]))
  output = (run.unchecked_output + run.error).utf8_lossy()
  if run.code() != 0 or not output.contains("=> true") { panic("{call} went wrong: {output}") }
  Cost {
    work: number_before(output, " units of work"),
    bytes: number_before(output, " bytes of heap"),
  }
}

fn number_before(output: Str, unit: Str) -> Int {
  (before, _) = output.cut_text(unit)
  (_, number) = before.cut_last(' ')
  number?.to_int() else panic("no number comes before \"{unit}\" in: {output}")
}

pub fn Cost.times(self, other: Cost) -> Cost {
  Cost { work: @work * other.work, bytes: @bytes * other.bytes }
}

// Prints a cost as a percentage of another, and returns whether that's within the limit.
pub fn is_within(title: Str, cost: Cost, base: Cost, most_percent: Int) -> Bool {
  work = 100 * cost.work / base.work
  bytes = 100 * cost.bytes / base.bytes
  is_ok = work <= most_percent and bytes <= most_percent
  verdict = if is_ok { "ok" } else { "FAILED" }
  Console.print("{verdict}: {title}: work {work}%, memory {bytes}%")
  is_ok
}
