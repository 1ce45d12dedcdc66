test "a count that the first release saved can still be undone" {
  planted: Bulbs? = each(some(10), none)
  bed = Bed { bulbs: 15, keep: 12, growth: 1.5, summer: 2027, is_lifted: true }
  harvests: List<Harvest> = [Harvest { year: 2027, planted, counted: 15 }]
  var variety = Variety { profile: Profile { name: "Absalon" }, bed, harvests }
  variety.undo_count(2027)
  expect variety.bed == Bed { ..bed, bulbs: planted else 15, is_lifted: false }
  expect variety.harvests.is_empty()
}
