# solids

Cuts convex solids by planes with integer coefficients, without rounding.
