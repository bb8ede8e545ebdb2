expect is_whole_steps(100, 0.5)
expect not is_whole_steps(100, each(0, 3, 200))
expect not is_whole_steps(0, 1)
