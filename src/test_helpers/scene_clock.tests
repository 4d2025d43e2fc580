import time
import server/scenarios { checkpoint, move_clock }

// Sets the server's clock to this time in UTC.
pub fn set_clock(date: Str, time_of_day: Str = "09:00") {
  wanted = time.parse("{date}T{time_of_day}:00Z") else panic("not a time")
  move_clock(wanted - Moment.from_ms(checkpoint().at))
}
