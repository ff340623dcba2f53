// A loaded model that outlives its process, and whose answers have been checked.
import grants
import reopen
import runtime
import tasks
import ./ridge { Ridge, Weights }
import ./sensor { Celsius }

pub type Model { handle: ridge.Model, pub readonly window_size: Size }

pub type Problem = impossible_forecast | crashed | no_answer | raised(Text)

pub Problem is Shown {
  fn text(self) -> LogLine {
    match self {
      :impossible_forecast => "the forecast isn't a number in the sensor's range"
      :crashed => "the model's process died"
      :no_answer => "the model didn't answer"
      :raised(message) => "the model said {message}"
    }
  }
}

// A crash of Python's process is a panic in the call that was waiting for it, and so is an answer
// that breaks its guarded claim. This turns either into a failure.
fn contained<R: Copy + Owned>(call: concurrent fn() -> R fails Problem) -> R {
  tasks.isolated(call) catch tasks.StopReport(stop) {
    if stop.reason is not :panic { fail Problem.no_answer }
    fail if runtime.last_stop()?.kind == "Ensures" {
      Problem.impossible_forecast
    } else {
      Problem.crashed
    }
  }
}

pub fn read_weights(folder: grants.Readable, name: Str) -> Weights {
  contained(() => match Ridge.read_weights(folder, name) {
    :ok(weights) => weights
    :failed(e) => fail Problem.raised(e.message)
    :timed_out | :canceled | :malformed => fail Problem.no_answer
  })
}

// Only main's own task may call this, so it can't be contained. That's why the file is read by a
// separate call, which leaves nothing here that bad input could crash.
pub fn Model.load(weights: Weights) -> Model {
  claim before Ridge.load(sent) { identical(sent, weights) }
  claim if succeeds { result.window_size == weights.coefficients.size }

  :ok(handle) = reopen.after_crash(() => Ridge.load(weights)) else fail Problem.no_answer
  Model { handle, window_size: weights.coefficients.size }
}

// The window has the core's latest readings, oldest first.
pub fn Model.forecast(self, window: [Celsius]) -> Celsius {
  claim before Ridge.forecast(_, sent) {
    identical(sent, window.map(reading => sensor.to_float(reading)))
  }

  claim if succeeds {
    any Ridge.forecast returned :ok(degrees) {
      sensor.can_read(degrees) and result == sensor.from_float(degrees)
    }
  }

  readings = window.map(reading => sensor.to_float(reading))
  contained(() => match @handle.forecast(readings) {
    :ok(degrees) => sensor.from_float(degrees)
    :failed(e) => fail Problem.raised(e.message)
    :timed_out | :canceled | :malformed => fail Problem.no_answer
  })
}
