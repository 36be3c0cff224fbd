expect minute_of(65) == 5 and minute_of(-1) == 59
expect wait(58, 3) == 5 and wait(3, 3) == 0 and wait(4, 3) == 59

test "spans that only touch don't overlap" {
  expect overlap(Span { start: 50, end: 65 }, Span { start: 5, end: 50 }) == 0
}

test "spans overlap across the top of the hour" {
  expect overlap(Span { start: 55, end: 65 }, Span { start: 3, end: 10 }) == 2
  expect overlap(Span { start: 3, end: 10 }, Span { start: 175, end: 185 }) == 2
}

test "spans overlap exactly when they share a minute on the clock" {
  for a_length in [1, 7, 30, 59, 60, 61] {
    for b_length in [1, 7, 30, 53, 60] {
      for b_start in -60..120 {
        a = Span { start: 55, end: 55 + a_length }
        b = Span { start: b_start, end: b_start + b_length }
        var is_taken = [false; 60], is_shared = false
        for time in a.start..a.end { is_taken[time % 60] = true }
        for time in b.start..b.end { is_shared = is_shared or is_taken[(time + 60) % 60] }
        expect (overlap(a, b) > 0) == is_shared
      }
    }
  }
}

expect leeway(1, 59) == 0 and leeway(-50, -55) == 4 and leeway(130, 177) == 2
expect leeway(0, 0) == -1 and leeway(60, 70) == -1 and leeway(57, 70) == -4 and leeway(-2, 62) == -6

test "a window has the minutes that the hand passes from its first to its last" {
  for first in 0..60 {
    for length in [1, 2, 11, 59, 60] {
      window = Window { first, last: (first + length - 1) % 60 }
      for time in first - 120..first - 60 {
        expect (window.missed_by(time) == 0) == (time < first - 120 + length)
      }
    }
  }
}

test "a window is missed by the minutes to its nearer end" {
  window = Window { first: 55, last: 5 }
  expect window.missed_by(12) == 7 and window.missed_by(113) == 2 and window.missed_by(30) == 25
}
