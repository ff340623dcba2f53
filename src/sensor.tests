// The claims take these two conversions on trust, so every temperature is tried.
test "each temperature reaches Python as the number that it's written as, and comes back the same" {
  var celsius: Celsius = coldest
  loop {
    degrees = to_float(celsius)
    expect "{celsius}".to_float() == degrees and from_float(degrees) == celsius
    if celsius > coldest { expect from_float(degrees - 0.004) == celsius }
    if celsius == hottest { break }
    expect from_float(degrees + 0.004) == celsius
    celsius += 0.01
  }
}
