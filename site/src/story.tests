import shading { vec2 }
import ./helpers as visitor { grown, titles_over, use_tool }
import ./rules/helpers { run }
import ./world { World }

// Runs the bog on, and returns each chapter that begins.
fn read_on(edit story: Story, edit bog: Bog, years: Int) -> List<Chapter> {
  var chapters = List<Chapter>()
  for _ in 0..years / 10 {
    story.follow(bog)
    chapter = story.chapter(bog, 100)
    if chapters.last() != chapter { chapters.push(chapter) }
    run(edit bog, 10)
  }

  chapters
}

test "the guide follows the bog from a hollow to a dome, and through its mending" {
  set_time_limit(3m)
  var story = Story(), bog = Bog.with_hollow(1)
  expect read_on(edit story, edit bog, 1300) == [:pond, :fen, :rising, :dome]
  expect story.chapter(bog, 30) == :parched

  bog.cut_ditch(vec2(64.5, 2), vec2(64.5, 70))
  expect read_on(edit story, edit bog, 50) == [:drained]
  bog.dam(vec2(64.5, 30), 4)
  expect read_on(edit story, edit bog, 10) == [:leaking]
  for y in 2..70 by 4 { bog.dam(vec2(64.5, F32(y)), 4) }
  expect read_on(edit story, edit bog, 600) == [:mending, :mended]
}

test "the guide asks for a wallow, and then for a wider one" {
  var bog = Bog(1)
  expect Story().chapter(bog, 100) == :meadow
  bog.dig(vec2(64, 36), 8)
  expect Story().chapter(bog, 100) == :cramped
}

// What the guide says once Rain is back at 100%.
fn title_of(world: World) -> Str { world.story.chapter(world.bog, 100).title }

test "a dome that a drought has taken is lost, until rain brings it back" {
  set_time_limit(5m)
  var world = grown(1500)
  expect titles_over(edit world, 600, rainfall: 0) == ["Drought."]
  expect title_of(world) == "The dome is lost."
  expect titles_over(edit world, 1500) == ["The dome is lost.", "A raised bog."]
}

test "a dome that has been dug away is lost" {
  set_time_limit(3m)
  var world = grown(1510)
  for y in 8..=62 by 6 {
    use_tool(edit world, :dig, vec2(10, F32(y)), vec2(118, F32(y)))
  }

  expect title_of(world) == "The dome is lost."
}

test "a dome that still stands in scant rain has lost its pools" {
  set_time_limit(3m)
  var world = grown(900)
  expect titles_over(edit world, 100, rainfall: 60).last() == "The high pools have gone."
  expect world.bog.summit() > 3
  expect titles_over(edit world, 200).last() == "A raised bog."
}
