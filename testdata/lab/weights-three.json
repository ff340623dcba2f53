{"intercept": 0.5, "coefficients": [-0.6, 0.2, 1.4]}
