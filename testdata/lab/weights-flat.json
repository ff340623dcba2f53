{"intercept": 80, "coefficients": [0]}
