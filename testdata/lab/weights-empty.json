{"intercept": 0, "coefficients": []}
