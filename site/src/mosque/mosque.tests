import vectors { vec3 }
import ../rules/town { Spot }

test "each edge is shared by the two facets that it names" {
  for part in Mosque().parts {
    for edge in part.edges {
      for facet in [part.facets[edge.left], part.facets[edge.right]] {
        expect facet.corners.has(edge.from) and facet.corners.has(edge.to)
      }
    }
  }
}

test "every spot is in the care of a mason who climbs its wall" {
  expect Mosque().places.all(place => plan.climbs[place.bay].wall == place.wall)
}

test "a wall's middle is on that wall, and faces outward" {
  mosque = Mosque()
  for wall in Wall.all {
    place = mosque.places[mosque.middle_of(wall)]

    // A buttress has spots only at its corners, and the foremost are turned 20 degrees.
    slant = if wall == :east { 20.0 } else { 0.0 }
    expect place.wall == wall
    expect place.normal.dot(plan.side_of(wall).outward()).is_near(slant.to_radians().cos(), 1e-9)
  }
}

test "in forty years a sharp corner becomes a curve that's wider than a hand" {
  mosque = Mosque()
  tower = mosque.parts.first_where(part => mosque.places[part.first_spot].wall == :middle_tower)
  corner = tower?.first_spot else panic("there's a middle tower")
  var town = Town(1, mosque.places[corner..corner + 3])
  expect (surface(town.patches()[0]) - surface(town.patches()[2])).length() < 0.04
  town.advance(40 * season.year_length)
  expect (surface(town.patches()[0]) - surface(town.patches()[2])).length() > 0.2
}

test "a coat moves the surface out by its thickness, and rain moves it back as far as the brick" {
  var spot = Spot {
    place: place.sample(position: vec3(1.0, 2.0, 3.0), normal: vec3(0.6, 0.0, 0.8)),
  }

  spot.plaster.spread(470)
  expect (surface(spot.patch()) - vec3(1.3, 2.0, 3.4)).length() < 1e-9
  spot.plaster.wash(250)
  expect (surface(spot.patch()) - vec3(1.15, 2.0, 3.2)).length() < 1e-9
  spot.plaster.wash(999)
  expect (surface(spot.patch()) - vec3(1.018, 2.0, 3.024)).length() < 1e-9
}

test "a millimeter of plaster is a millimeter at every spot" {
  expect Mosque().places.all(place => place.normal.length().is_near(1.0, 1e-9))
}

test "every part that faces the wind loses more on its south half than on its north half" {
  mosque = Mosque()
  var town = Town(each(1, 7), mosque.places)
  town.advance(12 * season.year_length)
  for part in mosque.parts {
    spots = town.spots[part.first_spot..part.first_spot + part.spot_count]
    if spots.is_empty() { continue }

    // The north porch and buttresses have their backs to the hall, so they have no south face.
    if part.footing.side == :north and part.footing.row == :before_wall { continue }
    middle = spots.sum(spot => spot.place.position.z) / F64(spots.size)
    losses = [1.0, -1.0].map(southward => {
      half = spots.filter(spot => (spot.place.position.z - middle) * southward > 0.001)
      F64(half.sum(spot => spot.plaster.total_washed)) / F64(half.size)
    })

    expect losses[0] > losses[1]
  }
}

test "a spot's coats are credited to the mason who climbs nearest to it" {
  for place in Mosque().places {
    distances = plan.climbs.map(climb => (climb.top - place.position).xz().length())
    for bay, climb in plan.climbs {
      expect climb.wall != place.wall or distances[place.bay] <= distances[bay]
    }
  }
}
