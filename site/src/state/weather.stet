import ../rules/village { columns, rows }
import ../rules/wind { Gust, Wind }
import ../sound/speaker { Speaker }
import ./evening
import ./ringing
import ./town

pub var wind = Wind.breeze
pub var gust: Gust? = none

pub fn set_wind(chosen: Wind) {
  if chosen != @wind { @gust = none }
  @wind = chosen
}

task blow {
  run while @wind != :calm and evening.time is :day(_)
  restart on @wind

  loop {
    await sleep(@wind.lull)
    next = Gust { id: (@gust?.id else 0) + 1, row: strung_row(), wind: @wind }
    @gust = next
    await cross_village(next)
  }
}

// A gust favors a row that has a string, so that a small village isn't left silent.
fn strung_row() -> Int {
  if town.notes.is_empty() { rows / 2 } else { town.notes[Random.below(town.notes.size)].row }
}

fn cross_village(passing: Gust) {
  if ringing.is_audible {
    Speaker.whoosh(passing.wind.time_per_plot * columns, passing.wind.strength)
  }

  for column in 0..columns {
    await sleep(passing.wind.time_per_plot)
    for note in town.notes.filter(note => passing.catches(note, column)) {
      ringing.play(note, :blown, passing.wind.strength)
    }
  }
}
