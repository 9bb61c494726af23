import ../tests/helpers/samples { say }
import ./transcript { Limits }

// The first caption has a second, and needs 800 ms.
fn ways_to_end_up(cuts: [Duration]) -> List<GivenUp> {
  timeline = Timeline(say("first second", pace: 1s), cuts, Limits {})
  ways = [false, true].flat_map(own => [GivenUp { own }, GivenUp { own, next: true }])
  ways.filter(given_up => agrees_with(timeline, 0, 1, given_up))
}

test "a cut is given up only if it takes time that the caption needs" {
  expect ways_to_end_up([each(200ms, 800ms)]) == [GivenUp {}]
  expect ways_to_end_up([201ms]) == [GivenUp { own: true }]
  expect ways_to_end_up([799ms]) == [GivenUp { next: true }]
  expect ways_to_end_up([150ms, 850ms]) == [GivenUp { own: true }]
  expect ways_to_end_up([150ms, 799ms]) == [GivenUp { own: true, next: true }]
  expect ways_to_end_up([-100ms, 750ms]) == [GivenUp {}]
}

test "a caption has no say in whether the next one waits for a cut" {
  expect ways_to_end_up([1100ms]) == [GivenUp {}, GivenUp { next: true }]
}
