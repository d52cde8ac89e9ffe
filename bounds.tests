expect Bounds { low: 1, high: 12 }.size_under(13) == 12
expect Bounds { low: 1, high: 12 }.size_under(12) is none
expect Bounds { low: 5, high: 3 }.size_under(16) == 0
expect unbounded.size_under(16) is none
