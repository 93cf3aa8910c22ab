// The beetle on its way round the latest loop, and the reading that's on show.
import ./game
import ./survey { Reading }

// The reading that's picked out in the notebook and on the chart.
pub var chosen: Int? = none

// How far round the latest loop the beetle has got, from 0 to 1.
pub var progress = 1.0

pub live is_walking = @progress < 1.0

// A walk is recorded as it begins, but its result is kept from the notebook until the beetle is
// back.
pub live readings: List<Reading> =
  game.survey.readings[..game.survey.readings.size - if @is_walking { 1 } else { 0 }]

pub live shown_reading: Reading? = @chosen.map(index => game.survey.readings[index])

pub fn set_off() {
  @chosen = game.survey.readings.size - 1
  @progress = if prefers_stillness() { 1.0 } else { 0.0 }
}

task walk_the_loop {
  run while @is_walking
  restart on game.survey.readings.size

  // A long loop is walked faster, so that nobody waits more than a few seconds.
  milliseconds = min(900.0 + 50.0 * F64(game.survey.readings.last()?.route.length() else 0), 3000.0)
  start = await Window.next_frame()
  loop {
    now = await Window.next_frame()
    @progress = min((now - start) / milliseconds, 1.0)
  }
}

// Anyone who has moved on to something else needn't wait for the beetle.
pub fn skip_to_end() { @progress = 1.0 }

// Choosing a reading again puts it away. A draft stays, so that the two can be compared.
pub fn choose(index: Int) {
  skip_to_end()
  @chosen = if @chosen == index { none } else { index }
  game.tell(:chose_reading)
}

pub fn put_reading_away() { @chosen = none }

pub fn prefers_stillness() -> Bool { Window.matches_media("(prefers-reduced-motion: reduce)") }
