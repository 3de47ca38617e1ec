"""The Python side of regression.stet."""
import statistics

from stet import Line


def least_squares(xs: list[float], ys: list[float]) -> Line:
    slope, intercept = statistics.linear_regression(xs, ys)
    return Line(slope=slope, intercept=intercept)
