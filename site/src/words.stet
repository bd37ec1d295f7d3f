// Puts the game's facts into English.

const dawn_hour = 6

// The clock shows only the tens of minutes, so that it doesn't flicker.
pub fn time_of_day(minute: Int) -> Text {
  hour = dawn_hour + minute / 60
  "{(hour + 11) % 12 + 1}:{minute % 60 / 10}0 {if hour < 12 { "am" } else { "pm" }}"
}

expect [0, 359, 360, 840].map(time_of_day) == ["6:00 am", "11:50 am", "12:00 pm", "8:00 pm"]
