// Walks routes over made-up land, and compares their printed keys with the land itself.
import random
import ./exercises { Exercise, both_ways, make_scale }
import ./landscape
import ./march_model
import ./page { Page }
import ./route_model
import ./trails

test "routes that bend and cross get the land's own crossings and climb, both ways" (seed: u32) {
  var rng = random.new(seed)
  var exercise = Exercise.new(edit rng)
  if rng.chance(0.3) { exercise.mislabel(edit rng) }
  routes = trails.make_routes(6, landscape.extent, edit rng)

  interval = exercise.land.interval
  sketch = Page.read(exercise.chart.text(interval))
  typed = trails.overlays_for(routes, landscape.extent, edit rng)
    .flat_map(sheet => overlay.read_routes(Page.read(sheet.text(interval)), sketch))
  expect exercise.printed("Route", both_ways(typed))
    == both_ways(routes).map(route => route_model.plain_key(exercise, route))
}

test "with a scale, routes get the land's own distances, slopes and times, both ways" (seed: u32) {
  var rng = random.new(seed)
  scale = make_scale(edit rng)
  pace = rng.between(1, 120)
  var exercise = Exercise { ..Exercise.new(edit rng), scale, pace }
  if rng.chance(0.3) { exercise.mislabel(edit rng) }
  routes = both_ways(trails.make_routes(6, landscape.extent, edit rng))
  expect exercise.printed("Route", routes)
    == routes.map(route => march_model.timed_key(exercise, route, scale))
}
