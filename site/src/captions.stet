// The words over and under the two figures.
import ./rules/place { Place }
import ./rules/plaster { Plaster }
import ./rules/season { Season }
import ./rules/stops { Stop }
import ./rules/weather

pub fn heading(stop: Stop) -> Text {
  if stop == stops.bare_brick { return "Bare brick" }
  "Year {stop.year()}, {if stop.is_before_rains() { "before" } else { "after" }} the rains"
}

pub fn happening(now: Season, seed: Int) -> Text {
  match now.phase() {
    :treading => "The children tread the mud until it is ready for the {now.at.title}."
    :plastering if now.is_walking() => "The town takes its baskets to the {now.at.title}."
    :plastering if now.is_taking_its_time() =>
      "The masons take their time over the {now.at.title}, and smooth the mud by hand."
    :plastering => "The masons climb the {now.at.title} and spread the mud by hand."
    :drying => "Every wall has its new coat, and the town rests while it dries."
    :rains if weather.is_heavy(weather.strength(seed, now.year)) =>
      "The rains are heavy this year, and cut deep on the south side."
    :rains => "The rains come from the south, and take some of the mud back."
  }
}

pub fn promise(now: Season) -> Text? {
  now.promised.map(
    wall => "The {wall.title} is done for this year. Next year they will begin there."
  )
}

pub fn whereabouts(place: Place) -> Text {
  height = if place.position.y == 0.0 {
    "at its foot"
  } else {
    "{place.position.y.to_fixed(1)} m up"
  }

  "A slice at A, on the {place.wall.title}, {height} and facing {aspect(place)}."
}

fn aspect(place: Place) -> Str {
  normal = place.normal
  if normal.y > 0.8 { return "the sky" }
  if normal.z > 0.7 { return "into the wind" }
  if normal.z < -0.7 { return "away from the wind" }
  if normal.x.abs() < normal.z.abs() {
    return if normal.z > 0.0 { "south" } else { "north" }
  }

  if normal.x > 0.0 { "east" } else { "west" }
}

pub fn account(plaster: Plaster) -> Text {
  if plaster.years == 0 { return "The brick is waiting for its first coat." }
  "Of {plaster.total_spread} mm spread here, the rains have taken {plaster.total_washed}, "
    + "leaving {plaster.depth()} in {plaster.coats.size.with_noun("coat", "coats")}."
}
