// How a benchmark prints the times that it has taken.

pub fn print_times(name: Str, take nanos: List<Int>) {
  nanos.sort()
  (median, high, worst) =
    (nanos[nanos.size / 2], nanos[nanos.size * 99 / 100], nanos[nanos.size - 1])
  Console.print(
    "{name.pad_end(56)} median {micros(median)}, 99% {micros(high)}, worst {micros(worst)}"
  )
}

fn micros(nanos: Int) -> Text { "{(F64(nanos) / 1000.0).to_fixed(3)} µs" }
