// A user's program, with claims that rest on the package's. ../importer.sh releases it.
import loghist { Histogram }

fn of_one(value: F64) -> Histogram {
  claim if succeeds { result.count == 1 }

  var histogram = Histogram()
  histogram.record(value)
  histogram
}

fn main() { Console.print("{of_one(1.5).count}") }
