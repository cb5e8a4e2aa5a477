// Runs the command on random cars, and checks what it prints.
import server/scenarios { CommandResult, run_command, write_file }
import ../main { with_tool }
import ./cars
import ./printed

// Expects a true report whose switch positions bring each fault back, and returns those faults.
fn check_car(car: cars.Car) -> List<Text> {
  write_file("car", car.written())
  result = run_command("car")
  printed.expect_true_report(car, result.stdout)

  faults = printed.sections_of(result.stdout).filter(section => printed.is_fault(section))
  has_problems = not faults.is_empty() or result.stdout.contains("NOT WORKING")
  expect result.exit_code == if has_problems { 1 } else { 0 }
  for fault in faults {
    again = run_command("car --only '{printed.switches_in(fault)}'")
    expect again.exit_code == 1 and printed.sections_of(again.stdout).has(fault)
  }

  faults
}

test "a random car's faults are true, and come back with --only" (seed: u64) with scenarios {
  with_tool(() => for each in cars.ten_seeds(seed) { _ = check_car(cars.varied_car(each)) })
}

test "the faults of a car with relays are true, and come back with --only" (seed: u64)
    with scenarios {
  with_tool(() => for each in cars.ten_seeds(seed) { _ = check_car(cars.relay_car(each)) })
}

test "the faults of a car with ground loops are true, and come back with --only" (seed: u64)
    with scenarios {
  with_tool(() => for each in cars.ten_seeds(seed) { _ = check_car(cars.looped_car(each)) })
}

// Expects that the marks turn their wires' UNPROTECTED faults into a count, and do nothing else.
fn check_marks(car: cars.Car, seed: u64, options: Str) {
  marked = car.marked(seed)
  stdout = printed.with_marks(marked, run_command("- {options}", input: car.written()).stdout)
  passes = stdout.contains("Found no faults") and not stdout.contains("NOT WORKING")
  expect run_command("- {options}", input: marked.written())
    == CommandResult { exit_code: if passes { 0 } else { 1 }, stdout }
}

test "marks change nothing else in a random car's report" (seed: u64) with scenarios {
  with_tool(
    () => for each in cars.ten_seeds(seed) {
      for car in [cars.varied_car(each), cars.relay_car(each)] {
        check_marks(car, each, "")
        check_marks(car, each, "--only 's0=1 then s1=1 s2=1'")
      }
    }
  )
}

// Random cars seldom have such a fault.
test "a fault that needs three switches comes back with --only" with scenarios {
  (kind, expected) = each(
    (cars.Kind.lamp, "OVERLOADED, POWERED BY MISTAKE, UNPROTECTED"),
    (cars.Kind.fuse, "SHORT, UNPROTECTED"),
  )
  with_tool(() => {
    faults = check_car(cars.behind_three_switches(kind))
    expect faults.map(fault => fault.cut(':').0).join(", ") == expected
    expect faults.all(fault => printed.switches_in(fault) == "s0=1 s1=2 s2=1")
  })
}
