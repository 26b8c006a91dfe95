import shading { vec2 }
import ./rules/helpers { run }

// Runs the bog on, and returns each chapter that begins.
fn read_on(edit story: Story, edit bog: Bog, years: Int) -> List<Chapter> {
  var chapters = List<Chapter>()
  for _ in 0..years / 10 {
    story.follow(bog)
    chapter = story.chapter(bog, 100)
    if chapters.last() != chapter { chapters.push(chapter) }
    run(edit bog, 10)
  }

  chapters
}

test "the guide follows the bog from a hollow to a dome, and through its mending" {
  set_time_limit(3m)
  var story = Story(), bog = Bog.with_hollow(1)
  expect read_on(edit story, edit bog, 1300) == [:pond, :fen, :rising, :dome]
  expect story.chapter(bog, 30) == :parched

  bog.cut_ditch(vec2(64.5, 2), vec2(64.5, 70))
  expect read_on(edit story, edit bog, 50) == [:drained]
  bog.dam(vec2(64.5, 30), 4)
  expect read_on(edit story, edit bog, 10) == [:leaking]
  for y in 2..70 by 4 { bog.dam(vec2(64.5, F32(y)), 4) }
  expect read_on(edit story, edit bog, 600) == [:mending, :mended]
}

test "the guide asks for a wallow, and then for a wider one" {
  var bog = Bog(1)
  expect Story().chapter(bog, 100) == :meadow
  bog.dig(vec2(64, 36), 8)
  expect Story().chapter(bog, 100) == :cramped
}
