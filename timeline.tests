const weather = 0
const plant = 1
const growth = 2
const spray = 3
const pests = 4
const harvest = 5
const sell = 6

// The harvest depends on the spraying only through the pests.
fn farm() -> Timeline {
  var timeline = Timeline.new()
  timeline.add_chance([])
  timeline.add_decision()
  timeline.add_chance([weather, plant])
  timeline.add_decision()
  timeline.add_chance([spray])
  timeline.add_chance([pests, growth])
  timeline.add_decision()
  timeline
}

test "an observation is refused before any decision that leads to it" {
  expect farm().obstacle(growth, before: plant) == plant
  expect farm().obstacle(harvest, before: spray) == spray
  expect farm().obstacle(pests, before: plant) == spray
  expect farm().obstacle(harvest, before: sell) is none
}

test "choices and observations are known from then on, and no sooner" {
  var timeline = farm()
  timeline.observe(growth, before: spray)
  timeline.observe(growth, before: sell)
  timeline.observe(harvest, before: sell)

  everything = [weather, plant, growth, spray, pests, harvest, sell]
  expect everything.filter(variable => timeline.is_known(variable, plant)).is_empty()
  expect everything.filter(variable => timeline.is_known(variable, spray)) == [plant, growth]
  expect everything.filter(variable => timeline.is_known(variable, sell))
    == [plant, growth, spray, harvest]
}

test "ancestors are found through chains of causes" {
  expect farm().with_ancestors([harvest]) == [weather, plant, growth, spray, pests, harvest]
  expect farm().with_ancestors([sell, pests]) == [spray, pests, sell]
}

test "a decision's offers come up just before it, in the order that they were added" {
  var timeline = farm()
  timeline.add_offer(harvest, before: sell)
  timeline.add_offer(weather, before: plant)
  timeline.add_offer(weather, before: sell)

  (sample, early_forecast, late_forecast) = (7, 8, 9)
  expect timeline.turns() == [early_forecast, plant, spray, sample, late_forecast, sell]
  expect timeline.is_known(early_forecast, spray) and not timeline.is_known(sample, spray)
  expect not timeline.is_known(weather, sell)
}

test "a revision takes a decision's influence away from all that follows, or gives it back" {
  var timeline = farm()
  timeline.revise(pests, [weather])
  expect timeline.obstacle(pests, before: plant) is none
  expect timeline.obstacle(harvest, before: spray) is none
  expect timeline.obstacle(harvest, before: plant) == plant

  timeline.revise(pests, [spray])
  expect timeline == farm()
}

test "a revision is refused if something that follows would be known too early" {
  var timeline = farm()
  timeline.revise(pests, [])
  (seen, is_offered) = each((harvest, false), (timeline.size(), true))
  if is_offered { timeline.add_offer(harvest, spray) } else { timeline.observe(harvest, spray) }

  before = timeline
  expect timeline.revise(pests, [spray]) fails KnownTooEarly { variable: seen, by: spray }
  expect timeline == before

  timeline.revise(pests, [growth])
  expect timeline.with_ancestors([pests]) == [weather, plant, growth, pests]
}

fn in_order_of(times: [Int]) -> List<Int> {
  List.filled_by(times.size, variable => variable).sorted_by(variable => times[variable])
}

test "a variable comes as late as it can, but before all that follows from it or needs it" {
  var timeline = farm()
  timeline.add_offer(weather, before: spray)
  timeline.add_offer(pests, before: sell)

  (forecast, count) = (7, 8)
  needs = Map<Size, List<Size>>.of_pairs([(spray, [forecast]), (sell, [count])])
  expect in_order_of(timeline.times(needs))
    == [plant, weather, forecast, spray, pests, count, sell, growth, harvest]
}

test "an observed variable comes where it's seen, unless it has no causes and can wait" {
  var timeline = farm()
  needs = Map<Size, List<Size>>.of_pairs([(sell, [weather])])
  timeline.observe(weather, before: plant)
  expect in_order_of(timeline.times(needs))[..4] == [plant, spray, weather, sell]

  timeline.observe(growth, before: spray)
  expect in_order_of(timeline.times(needs))[..4] == [plant, weather, growth, spray]
}
