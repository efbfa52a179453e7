// Puts what a person is looking at into words.
import ./bed { Bed }
import ./grain
import ./journey { Journey }
import ./pigment { Pigment }
import ./world { World }

pub fn hint(world: World) -> Text {
  if world.mode() == :painting {
    return "Choose a color, and drag up or down in the bed to paint its layers."
  }

  if world.is_planning() {
    return "Tap to place three to five craters, oldest first. Tap one to choose it, or drag to move it."
  }

  if world.is_hidden() { return "No peeking." }
  if world.shows_pockets() {
    return "Each crater threw out a color of its own. Touch any grain to see where it came from."
  }

  if world.tank().is_full() {
    return "That's all the stones. Smooth the bed to get them back."
  }

  "Tap the air to drop a stone, or drag to throw one. Touch any grain to trace it."
}

pub data Caption { pigment: Pigment, title: Text, story: Text }

pub fn for_world(world: World) -> Caption? {
  if world.is_hidden() { return none }
  if world.display.traced is some(traced) { return for_journey(traced.journey, world) }
  for_spotlight(try world.display.spotlight, world.tank().bed)
}

fn for_spotlight(pigment: Pigment, bed: Bed) -> Caption {
  raised = bed.count_raised(pigment)
  Caption {
    pigment,
    title: "Where the {pigment.name} went",
    story: "{raised.with_noun("grain lies", "grains lie")} above the original surface.",
  }
}

fn for_journey(journey: Journey, world: World) -> Caption {
  pigment = world.tank().bed.pigments[journey.grain]
  depth = grain.home_depth(journey.grain)
  Caption {
    pigment,
    title: "{pigment.label} grain, from {if depth == 0 { "the surface" } else { "{depth} mm down" }}",
    story: story_of(journey),
  }
}

fn story_of(journey: Journey) -> Text {
  moved = journey.end() - journey.start()
  ways = [way(moved.x, "right", "left"), way(moved.y, "higher", "lower")].filter_map(it => it)
  place = if ways.is_empty() { "where it was poured" } else { ways.join(" and ") }
  match journey.thrown_by.size {
    0 if ways.is_empty() => "It lies {place}."
    0 => "Pushed but never thrown, it's now {place}."
    1 => "Thrown once, it's now {place}."
    times => "Thrown {times} times, it's now {place}."
  }
}

fn way(distance: F64, forward: Str, back: Str) -> Text? {
  whole = distance.round().to_int_clamped()
  if whole == 0 { return none }
  "{whole.abs()} mm {if whole > 0 { forward } else { back }}"
}
