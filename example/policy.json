{
  "ladder_mhz": [1200, 1800, 2400, 3000],
  "band_width": 5,
  "limits": {"release": 75, "throttle": 85},
  "cores": {"node9-cpu0": {"release": 60, "throttle": 70.5}}
}
