import ./drawing/wet
import ./mosque/mosque { Mosque }
import ./rules/town { Spot }

test "on the day that stops are drawn, the work is done and every wall is dry" {
  expect day_of_rest.phase() == :drying and day_of_rest.promised is none
  expect Mosque().places.all(place => wet.wetness(Spot { place }, day_of_rest) == 0.0)
}
