{"intercept": 0, "coeffic