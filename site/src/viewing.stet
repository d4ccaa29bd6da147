// How the town is being looked at. None of this is saved.
import ./axis { Axis }
import ./notebook

pub var window_width = measured_width()
var chosen_year = 1868

pub live axis = Axis(notebook.town.period, @window_width)
pub live year = @chosen_year.clamp(@axis.first, @axis.last)

pub fn go_to(year: Int) { @chosen_year = year }

fn measured_width() -> F64 { F64(max(Window.size().0, 280)) }

task follow_window {
  loop {
    await Window.wait_for(["resize"])
    @window_width = measured_width()
  }
}
