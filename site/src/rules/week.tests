fn hours_at(week: Week, level: Level) -> List<Int> {
  List.filled_by(hours_in_week, hour => hour).filter(hour => week[hour] == level)
}

test "an area covers the same hours on each of its days" {
  week = painted(all_week(:off), Area.of((1, 2), (22, 23)), :small)
  expect hours_at(week, :small) == [46, 47, 70, 71]
}

test "an area is the same from either corner" (from: Cell, to: Cell) {
  blank = all_week(:off)
  expect painted(blank, Area { from, to }, :full)
    == painted(blank, Area { from: to, to: from }, :full)
}

test "the patterns have the hours that their labels give" {
  office = hours_at(Pattern.office.week(), :full)
  expect (office.size, office[0], office[49]) == (50, 8, 4 * 24 + 17)
  expect hours_at(Pattern.office_peak.week(), :full) == office
  expect hours_at(Pattern.office_peak.week(), :small).size == 118
  nights = hours_at(Pattern.nightly.week(), :full)
  expect nights.size == 28 and nights[..5] == [1, 2, 3, 4, 25]
}
