// Where check lets a line break, in a message and in a value.
import server/scenarios
import ./samples { sans }
import ./scenes { checked_folder, checked_language, expect_problems, full_sans }

test "a quote after a sign closes" with scenarios {
  layout = "box exact 140x20 sans; show mode; box narrow 139x20 sans; show mode"
  expect_problems(checked_language("de", "mode = Modus „Sport+“ aktiviert", layout), [
    `de cluster/narrow mode: overflow, 90x30 px in 139x20: "Modus" / "„Sport+“" / "aktiviert"`,
  ])
}

test "a quote after a quote opens, so it takes a forced break to end a line there" with scenarios {
  messages = `plain = „Modus ‚Sport‘“ aktiv; forced = „Modus ‚Sport‘“\naktiv`
  expect_problems(checked_language("de", messages, "box top 80x30 sans; show plain forced"), [
    `de cluster/top plain: overflow, 140x20 px in 80x30: "„Modus" / "‚Sport‘“ aktiv"`,
  ])
}

test "a quote before a sign opens" with scenarios {
  layout = "box small 40x30 sans; show plus; box wide 80x30 sans; show spaced"
  expect_problems(checked_language("sv", "plus = Läge ”+” på; spaced = Mode « Sport »", layout), [
    `sv cluster/wide spaced: overflow, 90x20 px in 80x30: "Mode" / "« Sport »"`,
  ])
}

test "a hyphen after a sign or a quote doesn't begin a word" with scenarios {
  messages = "plus = Eco+-Modus; quoted = „Eco“-Modus; filter = und -filter"
  layout = "box two 60x20 sans; show plus quoted; box three 60x30 sans; show filter"
  expect_problems(checked_language("de", messages, layout), [
    `de cluster/three filter: overflow, 70x20 px in 60x30: "und" / "-filter"`,
  ])
}

test "a Hebrew value holds on across a hyphen, as it does when it's typed" with scenarios {
  layout = "box small 40x20 sans; show blank typed; box wide 60x10 sans; show blank typed"
  expect_problems(checked_language("he", `{a} = וב; blank = {a}-USB; typed = וב-USB`, layout), [
    `he cluster/small blank: overflow, 60x10 px in 40x20: "וב-USB"`,
    `he cluster/small typed: overflow, 60x10 px in 40x20: "וב-USB"`,
  ])
}

test "a percent sign may begin a line, unless it follows its number" with scenarios {
  messages = `{n} = 0..100; before = Pil %{n}; after = {n} %`
  expect_problems(checked_language("tr", messages, "box small 40x20 sans; show before after"), [
    `tr cluster/small after: overflow, 50x10 px in 40x20: "100 %"`,
  ])
}

test "a degree sign may begin a line" with scenarios {
  typed = `typed = Temperature °C; marked = Temperature\/°C; single = Temperature ℃`
  messages = `{unit} = °C | °F; blank = Temperature {unit}; mille = Temperature ‰`
  boxes = [
    "box exact 110x20 sans; show blank marked mille single typed",
    "box short 109x20 sans; show typed",
  ]
  expect_problems(checked_language("en", "{typed}; {messages}", boxes.join("; ")), [
    `en cluster/short typed: overflow, 110x20 px in 109x20: "Temperature" / "°C"`,
  ])
}

test "a degree sign stays with its number, and with a word that it touches" with scenarios {
  messages = `{t} = 20..20; blank = {t} °C; joined = ab°C; soft = ab\-°C; typed = 20 °C`
  expect_problems(
    checked_language("en", messages, "box b 30x20 sans; show blank joined soft typed"),
    [
      `en cluster/b blank: overflow, 50x10 px in 30x20: "20 °C"`,
      `en cluster/b joined: overflow, 40x10 px in 30x20: "ab°C"`,
      `en cluster/b soft: overflow, 40x10 px in 30x20: "ab°C"`,
      `en cluster/b typed: overflow, 50x10 px in 30x20: "20 °C"`,
    ],
  )
}

test "a soft hyphen allows a break before a sign" with scenarios {
  layout = "box exact 40x20 sans; show euro plus; box short 39x20 sans; show euro"
  expect_problems(checked_language("en", `euro = abc\-€de; plus = abc\-+de`, layout), [
    `en cluster/short euro: overflow, 40x20 px in 39x20: "abc-" / "€de"`,
  ])
}

test "a joiner or a soft hyphen doesn't free a quote or a hyphen" with scenarios {
  messages = [
    "quote = ab\\_\u{2060}« c »",
    "hyphen = aab\\_\u{2060}-ab",
    `soft = aab\_\--ab`,
    `nested = a«\-« a » b`,
  ]
  boxes = [
    "box one 40x20 sans; show quote",
    "box three 30x30 sans; show nested",
    "box two 50x20 sans; show hyphen soft",
  ]
  expect_problems(checked_language("en", messages.join("; "), boxes.join("; ")), [
    "en cluster/one quote: overflow, 80x10 px in 40x20: \"ab\u{a0}« c »\"",
    `en cluster/three nested: overflow, 70x20 px in 30x30: "a«« a »" / "b"`,
    "en cluster/two hyphen: overflow, 70x10 px in 50x20: \"aab\u{a0}-ab\"",
    "en cluster/two soft: overflow, 70x10 px in 50x20: \"aab\u{a0}-ab\"",
  ])
}

test "escaped braces are drawn, and two forced breaks leave an empty line" with scenarios {
  messages = `braces = \{a\}\\; forced = Stop  \n\nnow`
  boxes = [
    "box exact 40x30 sans; show braces forced",
    "box low 40x29 sans; show forced",
    "box short 39x10 sans; show braces",
  ]
  expect_problems(checked_language("en", messages, boxes.join("; "), sans), [
    `en cluster/low forced: overflow, 40x30 px in 40x29: "Stop" / "" / "now"`,
    `en cluster/short braces: overflow, 40x10 px in 39x10: "{a}\"`,
  ])
}

test "Japanese may break beside any character, but not before its full stop" with scenarios {
  layout = "box low 40x10 sans; show abs fuel; box tall 30x20 sans; show abs fuel"
  font = "{sans}; U+3000..U+30FF 10; U+4E00..U+9FFF 10"
  expect_problems(checked_language("ja", "abs = ABS警告; fuel = 燃料不足。", layout, font), [
    `ja cluster/low abs: overflow, 40x20 px in 40x10: "ABS警" / "告"`,
    `ja cluster/low fuel: overflow, 30x20 px in 40x10: "燃料不" / "足。"`,
  ])
}

test "a line may break at a space in a value" with scenarios {
  messages = `{door} = Hood | Rear left door; open = {door} open`
  layout = "box low 90x10 sans; show open; box tall 90x20 sans; show open"
  expect_problems(checked_language("en", messages, layout), [
    `en cluster/low open: overflow, 90x20 px in 90x10: "Rear left" / "door open"`,
  ])
}

test "text that touches a blank stays with the value's first or last word" with scenarios {
  layout = "box exact 50x20 sans; show m; box short 49x20 sans; show m"
  expect_problems(checked_language("en", `{v} = ef   gh; m = ab({v})cd`, layout), [
    `en cluster/short m: overflow, 50x20 px in 49x20: "ab(ef" / "gh)cd"`,
  ])
}

test "punctuation holds on across a value's space" with scenarios {
  blanks = `{a} = Stop !; {b} = 100 %; {c} = « Eco »; {d} = Pil %20`
  messages = `bang = {a}; percent = {b}; quotes = {c}; turkish = {d}`
  layout = "box small 40x30 sans; show bang percent quotes turkish"
  expect_problems(checked_language("fr", "{blanks}; {messages}", layout), [
    `fr cluster/small bang: overflow, 60x10 px in 40x30: "Stop !"`,
    `fr cluster/small percent: overflow, 50x10 px in 40x30: "100 %"`,
    `fr cluster/small quotes: overflow, 70x10 px in 40x30: "« Eco »"`,
  ])
}

test "nothing but an ordinary space breaks a value" with scenarios {
  blanks = `{a} = ab-cd ef; {b} = 警告警告警`
  unseen = "\{c} = abc\u{ad}de; \{d} = ab\u{2009}cd; \{e} = abc\u{200b}de"
  messages = `hyphen = {a}; kanji = {b}; soft = {c}; thin = {d}; zero = {e}`
  layout = "box small 40x30 sans; show hyphen kanji soft thin zero"
  expect_problems(checked_language("en", "{blanks}; {unseen}; {messages}", layout), [
    `en cluster/small hyphen: overflow, 50x20 px in 40x30: "ab-cd" / "ef"`,
    `en cluster/small kanji: overflow, 50x10 px in 40x30: "警告警告警"`,
    `en cluster/small soft: overflow, 50x10 px in 40x30: "abcde"`,
    "en cluster/small thin: overflow, 50x10 px in 40x30: \"ab\u{2009}cd\"",
    `en cluster/small zero: overflow, 50x10 px in 40x30: "abcde"`,
  ])
}

test "a value's escaped no-break space keeps two words together, and needs a width" with scenarios {
  boxes =
    "box exact 50x20 sans; show m; box plain 80x10 plain; show m; box short 49x30 sans; show m"
  checked = checked_folder([
    ("en.messages", `{v} = in 10\_km; m = {v}`),
    ("plain.font", sans),
    ("sans.font", full_sans),
    ("cluster.layout", boxes),
  ])

  expect_problems(checked, [
    "en cluster/plain m: missing letter U+00A0 in plain",
    "en cluster/short m: overflow, 50x20 px in 49x30: \"in\" / \"10\u{a0}km\"",
  ])
}

test "a borrowed message breaks the borrower's value, wherever it shows it" with scenarios {
  checked = checked_folder([
    ("en.messages", `{side} = left; {n} = 0..99; m = {side}: {n} {side}`),
    ("de.messages", `fallback en; {side} = vorn links`),
    ("sans.font", "{sans}; 8 11"),
    ("cluster.layout", "box exact 72x40 sans; show m; box short 71x40 sans; show m"),
  ])

  expect_problems(checked, [
    `de cluster/short m: overflow, 60x50 px in 71x40: "vorn" / "links:" / "88" / "vorn" / "links"`,
  ])
}
