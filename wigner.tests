expect whole(-2) == half(-4)
expect "{half(3)}" == "3/2"
