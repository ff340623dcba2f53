"""A ridge regression model of a core's temperature. This is the Python side of ridge.stet.

The ridge penalty only matters in training, so a forecast is a weighted sum.
"""
import json
import math
import os

from stet import Weights


def read_weights(folder, name):
    with open(os.path.join(folder, name), "rb") as file:
        saved = json.load(file)
    if not isinstance(saved, dict):
        raise ValueError("expected a JSON object")
    coefficients = saved.get("coefficients")
    if not isinstance(coefficients, list) or not coefficients:
        raise ValueError("coefficients must be a list of at least one number")
    return Weights(
        intercept=finite(saved.get("intercept"), "the intercept"),
        coefficients=[finite(weight, "each coefficient") for weight in coefficients],
    )


def finite(value, what):
    """Python's JSON reader accepts NaN and Infinity, which is what a diverged training run writes."""
    if type(value) not in (int, float) or not math.isfinite(value):
        raise ValueError(f"{what} must be a finite number")
    return float(value)


class Model:
    def __init__(self, weights):
        self.weights = weights

    def forecast(self, window):
        pairs = zip(self.weights.coefficients, window, strict=True)
        return self.weights.intercept + sum(weight * reading for weight, reading in pairs)


def load(weights):
    return Model(weights)
