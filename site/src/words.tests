import ./rules/blame { Blame, Share }

// The claims end at Reasons, so this checks that no minute is lost in the wording, however few.
test "a delay's reasons give each of their figures, and no remainder if there's none" {
  (first, second, other) = (each(1, 2, 10, 129), each(1, 2, 10), each(0, 1, 2, 10))
  named: List<Share> = [
    Share { blame: :all_busy, minutes: first },
    Share { blame: :driving, minutes: second },
  ]
  rest = if other == 0 { "" } else { ", other {other}" }
  expect reasons(Reasons { named, other }) == "Equipment busy {first}, Driving over {second}{rest}"
}
