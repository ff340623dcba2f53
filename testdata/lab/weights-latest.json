{"intercept": 0, "coefficients": [1]}
