import ../mosque/mosque { Mosque }
import ../rules/town { Town }

test "beams and doors come out at the surface that the rains have left" {
  mosque = Mosque()
  var spots = Town(1, mosque.places).spots.list()
  for edit spot in spots {
    spot.plaster.spread(600)
    spot.plaster.wash(230)
  }

  patches = spots.map(spot => spot.patch())
  for part in mosque.parts {
    for fixture in part.beams + [part.door].filter_map(door => door) {
      expect (emerges_at(fixture, patches) - fixture.root).dot(fixture.outward).is_near(0.4, 1e-9)
      expect (spots[fixture.spot].place.position - fixture.root).length() < 1.0
    }
  }
}
