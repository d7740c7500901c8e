// Merges that are short of room, into a filter whose user has been told that the target holds.
import growing_filter { Filter, MergeError }
import ./fixtures { count_seen }
import ./helpers { of_members, usual_under }

fn expect_refusal(edit filter: Filter<Int>, other: Filter<Int>) {
  before = filter.save()
  expect filter.merge(other) fails :ceiling_too_low
  expect filter.save() == before and filter.status() == :target_holds
}

test "a merge that would overfill a layer is refused, until the ceiling has room for both" {
  set_time_limit(120s)
  var filter = of_members(usual_under(6_063_968), 0, 1_500_000)
  other = of_members(usual_under(6_063_968), 1_500_000, 2_000_000)
  expect_refusal(edit filter, other)

  expect filter.memory_bytes() + other.memory_bytes() == 8_088_416
  filter.set_ceiling(8_088_416)
  filter.merge(other)
  expect count_seen(filter, 0, 2_000_000) == 2_000_000 and filter.layer_count() == 14
  expect filter.status() == :target_holds and filter.estimated_error_rate().to_fixed(5) == "0.00054"

  merged = filter.save()
  filter.merge(other)
  expect filter.save() == merged
}

test "equal settings are refused too, even a byte short of room for both" {
  var filter = of_members(usual_under(1_900_000), 0, 640_000)
  other = of_members(usual_under(1_900_000), 640_000, 1_280_000)
  expect_refusal(edit filter, other)
  filter.set_ceiling(3_799_999)
  expect_refusal(edit filter, other)

  filter.set_ceiling(3_800_000)
  filter.merge(other)
  expect count_seen(filter, 0, 1_280_000) == 1_280_000 and filter.status() == :target_holds
}

test "a merge that overfills nothing doesn't need room for both" {
  var filter = of_members(usual_under(32_192), 0, 3000)
  filter.merge(of_members(usual_under(32_192), 3000, 6000))
  expect filter.layer_count() == 1 and filter.status() == :target_holds
  expect count_seen(filter, 0, 6000) == 6000
}

test "nor does one into a filter that has already reached its ceiling" {
  var filter = of_members(usual_under(1_900_000), 0, 800_000)
  expect filter.status() == :ceiling_reached
  filter.merge(of_members(usual_under(1_900_000), 800_000, 1_440_000))
  expect count_seen(filter, 0, 1_440_000) == 1_440_000 and filter.status() == :ceiling_reached
}

test "the refusal says what ceiling always does" {
  expect "{MergeError.ceiling_too_low}".ends_with(
    "a ceiling of both filters' memory together always does"
  )
}
