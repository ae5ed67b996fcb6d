// Why allowing for noise can't bring a crossing forward. The same point judges each delay, and a
// correlation that was above 1/e stays above it.

part of forgetting

pub proof fn never_earlier(
  answer: ForgettingTime,
  plain_answer: ForgettingTime,
  points: [Point],
  plain: [Point],
  shown: [Point],
  share: Share,
  settings: Settings,
) {
  require are_corrected(points, plain, share)
  require is_forgetting_time(answer, points, shown, settings)
  require is_forgetting_time(plain_answer, plain, shown, settings)
  claim if answer is :found(crossing) {
    plain_answer is :found(before) and before.by <= crossing.by
  }

  if answer is :found(crossing) {
    same_judge(crossing.by, points, plain, shown, share, settings)
    if judged(crossing.by, plain, shown, settings) is some(measured) {
      still_remembered(measured, share)
    }
  }
}

proof fn same_judge(
  delay: Int,
  points: [Point],
  plain: [Point],
  shown: [Point],
  share: Share,
  settings: Settings,
) {
  require delay > 0, are_corrected(points, plain, share)
  claim if judged(delay, points, shown, settings) is some(correlation) {
    judged(delay, plain, shown, settings) is some(measured)
      and identical(correlation, divided(measured, share))
  }
}

proof fn still_remembered(measured: F64, share: Share) {
  claim if one_over_e() < measured <= 1.0 { divided(measured, share) > one_over_e() }

  prove if 0.25 < measured <= 1.0 { measured / share >= measured }
}
