// One or more neighboring sentences. Editors count from 1, and write `7` or `7-9`. The code counts
// from 0, and leaves out `to`.
pub data Span { from: Size, to: Size } where from < to

pub fn Span.size(self) -> Size { @to - @from }

pub Span is Shown, FromText {
  misfit = "must be a sentence's number, such as 7, or a range, such as 7-9"

  fn text(self) -> Text {
    if @size() == 1 { "{@to}" } else { "{@from + 1}-{@to}" }
  }

  fn read(text: Str) -> Span? {
    (before, after) = text.cut('-')
    first = try Size.of(try before.to_u64())
    last = try Size.of(try (after else before).to_u64())
    if 1 <= first <= last { Span { from: first - 1, to: last } } else { none }
  }
}

expect Span.read("7") == Span { from: 6, to: 7 }
expect Span.read("7-9") == Span { from: 6, to: 9 }

test "what isn't a span is refused" {
  expect Span.read(each("", "0", "9-7", "7-", "-7", "1-2-3", "x", "9999999999999999999")) is none
}

test "a span reads back" (span: Span) { expect Span.read("{span}") == span }
