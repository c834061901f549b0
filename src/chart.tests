test "bars are stacked to scale, and the limit steps with them" {
  bars: List<Bar> = [
    Bar { solid: 0, limit: 10 },
    Bar { solid: 4, limit: 10 },
    Bar { solid: 8, faint: 16, limit: 10 },
    Bar { solid: 1, limit: 20 },
    Bar { solid: 18, limit: 24 },
  ]

  var frame = Frame.new((12, 3))
  draw(edit frame, Chart { bars, top: 24, top_label: "24", limit_label: "10", color: :green })
  expect frame.text().lines().map(line => Text(line.trim_end())) == [
    "    24│  ░─▂",
    "    10│──░ █",
    "      │ ▄█▁█",
  ]
}
