// The sentences under Figure 1.
import ./rules/season { Season }
import ./rules/weather

pub fn happening(now: Season, seed: Int) -> Text {
  match now.phase() {
    :treading => "The children tread the mud until it is ready for the {now.at.title}."
    :plastering if now.is_walking() => "The town takes its baskets to the {now.at.title}."
    :plastering => "The masons climb the {now.at.title} and spread the mud by hand."
    :drying => "Every wall has its new coat, and the town rests while it dries."
    :rains if weather.is_heavy(weather.strength(seed, now.year)) =>
      "The rains are heavy this year, and cut deep on the south side."
    :rains => "The rains come from the south, and take some of the mud back."
  }
}

pub fn promise(now: Season) -> Text? {
  now.promised.map(
    wall => "The {wall.title} is done for this year. Next year they will begin there."
  )
}
