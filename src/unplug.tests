fn read(text: Str) -> Unplug? { Unplug.read(text) }

test "the times are written as on the sheet, and run from 0s to a year" {
  expect read("sound-1:1.5s-1m30s") == Unplug { node: "sound-1", from: 1500ms, to: 90s }
  expect read("manager:0s-365d") == Unplug { node: "manager", from: 0s, to: sheet.year }
}

test "no other form is read" {
  text = each(
    "",
    "sound-1",
    "1s-2s",
    "sound-1:",
    "sound-1:1s",
    "sound-1:1s-",
    "sound-1:-2s",
    "sound-1:1-2",
    "sound-1:-1s-2s",
    "sound-1:1s--2s",
    "sound-1:1s-2s-3s",
    "sound-1:1s:2s",
    "sound-1::1s-2s",
    "sound-1:1s-2s,manager:3s-4s",
    "sound-1:1s-365d1us",
    "sound-1:366d-367d",
    "sound-1:1s - 2s",
    "sound-1:1s-2s ",
    "sound-1:1s-1m 30s",
    "sound-1:1s-2 days",
  )

  expect read(text) is none
}

test "a stretch reads back from its text" (from: Span, to: Span) {
  asked = Unplug { node: "lighting-12", from, to }
  expect read("{asked}") == asked
}
