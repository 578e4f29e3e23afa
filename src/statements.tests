test "a statement has a kind, a name, points and numbers" {
  [post] = parse("\u{feff}# A farm\r\n\r\npost left  gatepost: 3,-4.5 radius 0.15  # leaning\r\n")
    else panic("expected one statement")
  expect (post.line_number, post.kind, post.name) == (3, "post", "left gatepost")
  expect post.points == [Vec2 { x: 3.0, y: -4.5 }]
  expect post.number("radius", 0.0, 1.0) == 0.15
  expect post.number("radius", 1.0, 2.5) fails Mistake {
    message: "radius must be from 1 to 2.5",
    ..,
  }

  expect post.number("height", 0.0, 1.0) fails Mistake { line_number: 3, .. }
  expect post.allow_only(["radius"]) succeeds
  expect post.allow_only([]) fails Mistake { message: "post doesn't take radius", .. }
}

test "a comment that ends with a bare CR doesn't hide the next line" {
  expect parse("# The gate\rfence gate: 5,-2 5,2\n").map(found => found.name) == ["gate"]
}

test "a file reads the same with any of Unicode's line endings" {
  plain = "# A farm\npost a: 1,2 radius 0  # leaning\n\nfence b: 0,0 1,1\nfence c: 2,2 3,3\n"
  ending = each("\r\n", "\r", "\u{b}", "\u{c}", "\u{85}", "\u{2028}", "\u{2029}")
  expect parse(plain + plain.replace("\n", ending)) == parse(plain + plain)
}

fn complaint(text: Str) -> Text {
  _ = parse(text) catch mistake { return mistake.message }
  "none"
}

test complaint {
  "post 1,2"                => "expected a colon, as in 'fence paddock: 0,0 10,0'"
  ": 1,2"                   => "nothing comes before the colon"
  "post: 1, 2"              => "expected a number, but found ''"
  "post: 1,2,3"             => "expected a number, but found '2,3'"
  "post: nan,2"             => "expected a number, but found 'nan'"
  "post: radius 1e999"      => "expected a number, but found '1e999'"
  "post: radius"            => "expected a number after 'radius'"
  "post: radius 1 radius 1" => "radius is given twice"
  "post \u{1b}[2J: 1,2"     => "the name has a character that can't be printed"
}
