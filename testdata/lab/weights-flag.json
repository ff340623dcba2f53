{"intercept": 0, "coefficients": [true]}
