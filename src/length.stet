// A length of time, written as hours and minutes, such as 37:30.

pub data Length { minutes: Int }

pub Length is Shown {
  fn text(self) -> Text {
    sign = if @minutes < 0 { "-" } else { "" }
    "{sign}{@minutes.abs() / 60}:{(@minutes.abs() % 60).zero_pad(2)}"
  }
}

pub Length is FromText {
  misfit = "must be hours and minutes, such as \"37:30\""

  fn read(text: Str) -> Length? {
    (hour_digits, some(minute_digits)) = text.cut(':') else return none
    hours = try Int.of(try hour_digits.parse_digits(10))
    minutes = try Int.of(try minute_digits.parse_digits(10))
    if minute_digits.size != 2 or minutes >= 60 { return none }
    Length { minutes: try (try hours.checked_mul(60)).checked_add(minutes) }
  }
}

test "a length is read and written as hours and minutes" {
  expect Length.read("37:30") == Length { minutes: 2250 }
  expect "{Length { minutes: 2250 }} {Length { minutes: -5 }}" == "37:30 -0:05"
  expect Length.read(each("", "8", "8:5", "8:60", "-1:00", "7.5", "999999999999999999:00")) is none
}
