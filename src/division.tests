import ./helpers { short_season }
import ./quantities { Span }

fn lengths(window: Length, step: Length, min_step: Length) -> List<Int> {
  model = Model {
    ..short_season().models[1],
    step: Span { seconds: window },
    min_step: Span { seconds: min_step },
  }

  division = Division.new(window, model, step)
  List.filled_by(division.count, position => Int(division.length(position)))
}

test "a last step that's long enough is just cut short" {
  expect lengths(100, 30, each(1, 10)) == [30, 30, 30, 10]
  expect lengths(100, 25, 25) == [25, 25, 25, 25]
}

test "otherwise the steps are even, with the longer ones first" {
  expect lengths(100, 30, 11) == [25, 25, 25, 25]
  expect lengths(103, 34, 10) == [26, 26, 26, 25]
  expect lengths(86_400, 187, 60) == List.filled(282, 187) + List.filled(181, 186)
}

test "there are no more steps than the window has whole min_steps" {
  expect lengths(100, each(30, 33), 30) == [34, 33, 33]
  expect lengths(100, 51, 51) == [100]
  expect lengths(1 << 56, (1 << 56) - 1, 1 << 55) == [1 << 55, 1 << 55]
}
