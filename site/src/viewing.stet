// How the town is being looked at. None of this is saved.
import ./axis { Axis }
import ./clues { Period }
import ./notebook

pub table Arrangement | label: Str    | caption: Str | about_losses: Str {
  street              | "Street"      | "Drag through time. A ghost turns solid once every date that the clues allow has it standing." | "Footings mark one that’s gone."
  by_age              | "Sort by age" | "A bar covers the years that the clues allow, and a numbered thread is a clue. By the green dot, the roof has turned." | "A hatched bar is when a building came down."
}

pub var arrangement = Arrangement.street
pub var window_width = measured_width()
var chosen_year: Int? = none
pub var is_playing = false

pub live axis = Axis(notebook.town, @window_width)

pub live year =
  (@chosen_year else opening_year(notebook.town.period)).clamp(@axis.first, @axis.last)

pub fn arrange(chosen: Arrangement) { @arrangement = chosen }

// A town opens late in its period, when there's likely to be both stone and ghosts to see.
fn opening_year(period: Period) -> Int { period.first + (period.last - period.first) * 5 / 7 }

pub fn reset_year() {
  @is_playing = false
  @chosen_year = none
}

pub fn go_to(year: Int) {
  @is_playing = false
  @chosen_year = year.clamp(@axis.first, @axis.last)
}

pub fn play_or_pause() {
  @is_playing = not @is_playing
  if @is_playing and @year == @axis.last { @chosen_year = @axis.first }
}

pub fn replay() {
  @chosen_year = @axis.first
  @is_playing = true
}

task play {
  run while @is_playing

  while @year < @axis.last {
    await sleep(125ms)

    // A long history goes by several years at a time.
    @chosen_year = @year + (@axis.last - @axis.first).ceil_div(200)
  }

  @is_playing = false
}

fn measured_width() -> F64 { F64(max(Window.size().0, 280)) }

task follow_window {
  loop {
    await Window.wait_for(["resize"])
    @window_width = measured_width()
  }
}
