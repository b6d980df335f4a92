// The winter that the page is showing.
import ../calendar { winter_days }
import ../invent/inventor { Inventor }
import ../winter { Winter }

// The winter takes a second or two to invent, so it's drawn as it comes.
const days_per_frame = 6

pub var seed = 1
pub var winter = Winter()

task invent_winter {
  restart on @seed

  @winter = Winter()
  inventor = Inventor(@seed)
  for date in 0..winter_days {
    if date % days_per_frame == 0 { _ = await Window.next_frame() }
    @winter.append(inventor.day(date))
  }
}
