{"intercept": 0, "coefficients": [0.5, 0, 0, 0, 0, 0, 0.25, 0.25]}
