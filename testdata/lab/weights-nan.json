{"intercept": NaN, "coefficients": [1]}
