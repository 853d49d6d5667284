import math { pi }
import vectors { vec2, vec3 }
import ../mosque/mosque { Mosque, surface }
import ../rules/season { Wall }
import ../rules/town { Town }

fn patches_after(years: Int, mosque: Mosque) -> List<Patch> {
  var town = Town(1, mosque.places)
  town.advance(years * season.year_length)
  town.patches()
}

test "a touch finds the spot that's drawn there, from any side that shows it and at any age" {
  set_time_limit(2m)
  mosque = Mosque()
  patches = patches_after(each(0, 12, 60), mosque)
  for wall in Wall.all {
    middle = mosque.middle_of(wall)
    for slant in [-0.3, 0.0, 0.3] {
      eye = Camera(camera.bearing_of(plan.side_of(wall).outward()) + slant)
      picture = Picture(mosque.parts, patches, eye)
      expect picture.spot_at(picture.point_of(middle)) == middle
    }
  }
}

// This goes by each facet's distance from the viewer, and knows nothing of the order of painting.
fn nearest_wall_at(point: Point, mosque: Mosque, patches: [Patch], eye: Camera) -> Wall? {
  var found = List<(F64, Wall)>()
  for part in mosque.parts {
    for facet in part.facets {
      corners = facet.corners.map(corner => surface(patches[part.first_spot + corner]))
      if not flat.contains(corners.map(corner => eye.project(corner)), point) { continue }
      nearness = corners.sum(corner => eye.nearness(corner)) / F64(corners.size)
      found.push((nearness, patches[part.first_spot].place.wall))
    }
  }

  found.max_by(hit => hit.0).map(hit => hit.1)
}

// In later decades the parts grow into each other, and along such a seam the one that's painted
// last is what shows, even where it isn't the nearest.
test "a touch never goes through one wall to another behind it" {
  set_time_limit(2m)
  mosque = Mosque()
  patches = patches_after(12, mosque)
  for step in 0..8 {
    eye = Camera(0.2 + F64(step) * pi / 4.0)
    picture = Picture(mosque.parts, patches, eye)
    for x in 150..=750 by 25 {
      point = vec2(F64(x), 400.0)
      touched = picture.spot_at(point).map(spot => mosque.places[spot].wall)
      expect touched == nearest_wall_at(point, mosque, patches, eye)
    }
  }
}

test "the sky, the ground and the roof aren't walls" {
  mosque = Mosque()
  patches = Town(1, mosque.places).patches()
  eye = Camera(pi)
  for point in [
    vec2(10.0, 10.0),
    vec2(450.0, 540.0),
    eye.project(vec3(0.0, plan.roof_height, 5.0)),
  ] {
    expect Picture(mosque.parts, patches, eye).spot_at(point) is none
  }
}

// A spot on a part's contour has that part on only one side, so this tries all round it.
fn can_be_touched(spot: Int, picture: Picture) -> Bool {
  flat.oval(picture.point_of(spot), 0.001, 0.001).any(point => picture.spot_at(point) == spot)
}

test "a spot is said to show just when touching its mark would find it" {
  set_time_limit(3m)
  mosque = Mosque()
  patches = patches_after(each(12, 70), mosque)
  for step in 0..8 {
    picture = Picture(mosque.parts, patches, Camera(0.2 + F64(step) * pi / 4.0))
    sample = List.filled_by(patches.size / 37, index => 37 * index + step)
    showing = sample.filter(spot => picture.shows(spot))
    expect showing == sample.filter(spot => can_be_touched(spot, picture)) and showing.size > 10
  }
}

test "a touch on the east wall, just beside the south tower, isn't sliced behind the tower" {
  mosque = Mosque()
  patches = patches_after(12, mosque)
  picture = Picture(mosque.parts, patches, Camera(1.05))
  touched = picture.spot_at(vec2(435.0, 400.0)) else panic("that's a wall")
  expect mosque.places[touched].wall == :east and picture.shows(touched)
}

test "a touch on a door is sliced beside it, since a doorway has no coats" {
  mosque = Mosque()
  patches = patches_after(12, mosque)
  door = Camera(0.0).project(plan.Side.south.point(0.1, 1.1, 1.0))
  touched = Picture(mosque.parts, patches, Camera(0.0)).spot_at(door)
  expect touched.map(spot => mosque.places[spot].position.x.round_to(1)) == 1.1
}

test "every touch on a wall is sliced close by, in mud that shows, on that same wall" {
  set_time_limit(3m)
  mosque = Mosque()
  patches = patches_after(each(0, 12, 70), mosque)
  for step in 0..12 {
    picture = Picture(mosque.parts, patches, Camera(0.1 + F64(step) * pi / 6.0))
    for x in 150..=750 by 13 {
      for y in 100..=520 by 21 {
        point = vec2(F64(x), F64(y))
        painted = picture.corners_at(point).first() else continue
        touched = picture.spot_at(point) else panic("a wall is painted there")
        place = mosque.places[touched]
        expect picture.shows(touched) and place.wall == mosque.places[painted].wall
        expect (picture.point_of(touched) - point).length() < 1.5 * camera.units_per_meter

        at = place.position
        is_in_a_doorway = at.x.abs() < 0.5 and at.y < 1.9 and at.z.abs() > 11.0
        expect not is_in_a_doorway
      }
    }
  }
}

fn arrow_toward(offset: Point) -> Point {
  if offset.x.abs() > offset.y.abs() {
    vec2(offset.x.sign(), 0.0)
  } else {
    vec2(0.0, offset.y.sign())
  }
}

test "the arrow keys lead to any spot that a touch can find, even from a hidden one" {
  set_time_limit(3m)
  mosque = Mosque()
  patches = patches_after(each(0, 70), mosque)
  picture = Picture(mosque.parts, patches, Camera(each(1.05, 4.0)))
  var at = mosque.middle_of(:west)
  for y in 200..=450 by 125 {
    for x in 200..=700 by 50 {
      goal = picture.spot_at(vec2(F64(x), F64(y))) else continue
      var presses = 0
      while at != goal {
        arrow = arrow_toward(picture.point_of(goal) - picture.point_of(at))
        at = picture.spot_beyond(at, arrow) else panic("the goal is that way")
        presses += 1
        expect picture.shows(at) and presses < 100
      }
    }
  }
}

test "the bare brick stands inside a plastered mosque's outline from every side" {
  set_time_limit(3m)
  mosque = Mosque()
  (bare, today) = (patches_after(0, mosque), patches_after(72, mosque))
  for step in 0..12 {
    eye = Camera(0.1 + F64(step) * pi / 6.0)
    picture = Picture(mosque.parts, today, eye)
    for spot in step..bare.size by 12 {
      point = eye.project(surface(bare[spot]))
      expect flat.contains(roof(eye), point) or not picture.corners_at(point).is_empty()
    }
  }
}
