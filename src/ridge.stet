// The regression model, which runs in Python. ridge.py answers the port.
import glue
import grants
import ./sensor

// The coefficients go with a window's readings, oldest first.
pub data Weights { intercept: F64, coefficients: List<F64> } where coefficients.size > 0

pub foreign type Model

pub port Ridge {
  read_weights(folder: grants.Readable, name: Str) within 30s
    -> ok(Weights) | failed(glue.LibraryError)

  // This is repeated after a crash. It takes the numbers and not the file's name, since by then the
  // file may have been replaced or removed.
  load(weights: Weights) within 30s -> Model

  Model.forecast(self, window: [F64]) within 5s -> ok(F64) | failed(glue.LibraryError)
    guarded claim if result is :ok(degrees) { sensor.can_read(degrees) }
}
