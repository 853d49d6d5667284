import math { pi }
import vectors { vec2, vec3 }
import ../rules/season { Wall }
import ../rules/town { Town }

test "a touch finds the spot that's drawn there, from any side that shows it" {
  building = Mosque()
  spots = Town(1, building.places).spots
  for wall in Wall.all {
    middle = building.middle_of(wall)
    for slant in [-0.3, 0.0, 0.3] {
      eye = Camera(camera.bearing_of(plan.side_of(wall).outward()) + slant)
      expect spot_at(eye.project(mosque.surface(spots[middle])), building, spots, eye) == middle
    }
  }
}

test "the sky, the ground and the roof aren't walls" {
  building = Mosque()
  spots = Town(1, building.places).spots
  eye = Camera(pi)
  for point in [
    vec2(10.0, 10.0),
    vec2(450.0, 540.0),
    eye.project(vec3(0.0, plan.roof_height, 5.0)),
  ] {
    expect spot_at(point, building, spots, eye) is none
  }
}
