import ./protocol

// Each group is a number of seekers and the profile that they share. The minimum group is 3.
fn report_on(terms: Str, groups: [(Size, Str)], hours: Int = 40) -> Report {
  offer = protocol.parse_advert("pay=25/hour hours={hours} place=york {terms} | Job").offer
  profiles = groups.flat_map(
    ((count, fields)) => List.filled(count, Frozen.of(protocol.parse_profile(fields)))
  )
  make(offer, 10, profiles, 3)
}

fn Report.gain_of(self, concession: Concession) -> Figure? {
  @gains.first_where(gain => gain.concession == concession)?.figure
}

test "the costliest requirement comes first" {
  report = report_on("skills=sql", [(3, "skills=sql"), (4, ""), (5, "skills=sql places=leeds")])
  expect report.reach == :shown(3)
  expect report.gains.map(gain => gain.figure) == [:shown(5), :shown(4), :withheld, :withheld]
  expect report.gains[..2].map(gain => gain.concession) == [:allow_remote, :drop_skill("sql")]
}

test "someone who would need two concessions counts toward neither" {
  report =
    report_on("skills=sql", [(9, "places=leeds"), (9, "skills=sql hours=0-20 pay=50000/year")])
  expect report.gains.all(gain => gain.figure is :withheld)
}

test "a figure is shown from the minimum group size up" {
  at_minimum = report_on("", [(3, ""), (3, "places=")])
  expect at_minimum.reach == :shown(3) and at_minimum.gain_of(:allow_remote) == Figure.shown(3)

  below = report_on("", [(2, ""), (2, "places=")])
  expect below.reach == :withheld and below.gain_of(:allow_remote) == Figure.withheld
}

test "small groups leave no trace, even in the order of the gains" {
  small_groups = [(Size(each(0..3)), "places="), (Size(each(0..3)), "hours=0-20")]
  expect report_on("", small_groups) == report_on("", [])
}

test "a report doesn't show how many people count toward both the raise and the longer week" {
  both = each(0..=3)
  groups = [
    (Size(both), "pay=28000/year"),
    (Size(4 - both), "pay=26/hour"),
    (Size(3 - both), "hours=35-40"),
  ]
  report = report_on("", groups, hours: 20)
  expect report.gains.map(gain => gain.figure) == [:shown(4), :shown(3), :withheld, :withheld]
  expect report == report_on("", [(4, "pay=26/hour"), (3, "hours=35-40")], hours: 20)
}
