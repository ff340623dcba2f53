{"intercept": 0, "coefficients": [-1, 2]}
