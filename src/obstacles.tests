expect tidy(0.1 + 0.2) == 0.3
expect tidy(99_718.04999999999) == 99_718.05
expect tidy(8_000_000_001.0) == 8_000_000_001.0
expect tidy(0.0) == 0.0
