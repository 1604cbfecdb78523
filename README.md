# Signboard Chalk Marks
A TCP dialogue that fits a customer's wording onto a hand-painted sign.
