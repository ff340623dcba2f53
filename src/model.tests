// These tests call the real Python. Killing its process takes a script, such as test/crashes.py.
import grants
import sim

fn model_of(intercept: F64, take coefficients: List<F64>) -> Model {
  Model.load(Weights { intercept, coefficients })
}

test "weights are read from a file, and go with the readings oldest first" {
  model = Model.load(read_weights(grants.readable("testdata/lab"), "weights-trend.json"))
  expect model.window_size == 2
  expect model.forecast([70, 72.5]) == 75
}

test "a file that doesn't hold usable weights is refused, with the reason" {
  (name, reason) = each(
    ("nan", "the intercept must be a finite number"),
    ("flag", "each coefficient must be a finite number"),
    ("empty", "at least one number"),
    ("cut", "JSONDecodeError"),
    ("missing", "FileNotFoundError"),
  )
  _ = read_weights(grants.readable("testdata/lab"), "weights-{name}.json") catch e {
    expect "{e}".contains(reason)
    return
  }

  expect false
}

test "the ends of the sensor's range are valid forecasts" {
  model = model_of(0.0, [1.0])
  expect model.forecast([-40]) == -40 and model.forecast([125]) == 125
}

test "a forecast that's out of range, infinite or not a number is discarded" {
  sim.allow_panics(1)
  (first, second) = each((1.0, 0.2501), (-0.4001, 0.0), (1e308, 0.0), (1e308, -1e308))
  model = model_of(0.0, [first, second])
  expect model.forecast([100, 100]) fails :impossible_forecast
  expect model.forecast([0, 0]) == 0
}

test "an exception or a late answer is a failure" {
  model = model_of(0.0, [1.0])
  expect model.forecast([1, 2]) fails :raised(_)
  Ridge.forecast.answer_next(:timed_out)
  expect model.forecast([1]) fails :no_answer
}

test "a call that panics, as it does when Python dies, is a failure" {
  sim.allow_panics(1)
  expect contained<Int>(() => panic("the process ended")) fails :crashed
}
