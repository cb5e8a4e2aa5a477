// Surveys random cars, and checks that the slow model agrees.
import ../helpers { survey_of }
import ../parse
import ./cars
import ./cars { Car, bridged_car, plain_car, relay_car, ten_seeds, varied_car }
import ./comparison

fn compare(car: Car) {
  survey = survey_of(parse.read_plan(car.written()))
  comparison.expect_same_combinations(car, survey)
  comparison.expect_same_findings(car, survey)
}

test "plain cars agree with the model" (seed: u64) {
  for each in ten_seeds(seed) { compare(plain_car(each)) }
}

test "varied cars agree with the model" (seed: u64) {
  for each in ten_seeds(seed) { compare(varied_car(each)) }
}

test "cars with relays agree with the model" (seed: u64) {
  for each in ten_seeds(seed) { compare(relay_car(each)) }
}

test "cars with loops in their ground wiring agree with the model" (seed: u64) {
  for each in ten_seeds(seed) { compare(cars.looped_car(each).marked(each)) }
}

test "cars with factory wires agree with the model" (seed: u64) {
  for each in ten_seeds(seed) {
    for car in [varied_car(each), relay_car(each)] { compare(car.marked(each)) }
  }
}

test "some cars with relays show each kind of problem only after a second step" {
  var kinds = Set<Text>()
  for seed in 0..1000 {
    survey = survey_of(parse.read_plan(relay_car(u64(seed)).written()))
    var found: List<Text> = survey.faults
      .filter(fault => not fault.round.earlier.is_empty())
      .map(fault => {
        match fault.problem {
          :short => "short"
          :chatter(_) => "chatter"
          :overload(_) => "overload"
          :stray_power(_, _) => "stray"
          :unprotected(_, _) => "unprotected"
        }
      })

    if survey.failures.any(failure => not failure.round.earlier.is_empty()) {
      found.push("failure")
    }

    if not found.is_empty() { compare(relay_car(u64(seed))) }
    kinds.extend(found)
  }

  expect kinds.size == 6
}

test "cars with two matching sides agree with the model" (seed: u64) {
  for each in ten_seeds(seed) { compare(bridged_car(each)) }
}

test "loads in series that get about half of the voltage agree with the model" {
  kinds = [cars.Kind.lamp, :motor, :accessory, :relay]
  compare(cars.in_series(each(kinds), each(kinds), each(20.99, 21.0, 21.01)))
}

test "a car with several wires between its lamps agrees with the model" {
  for each in ten_seeds(7329222553968019435) { compare(plain_car(each)) }
}
