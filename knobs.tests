const gain = Parameter { name: "gain", low: -60, high: 12, step: 3, initial: 0 }

test "a parameter starts at its initial value, or else at its low end" {
  panel = Panel([gain, Parameter { name: "tempo", low: 40, high: 240 }])
  expect panel.value("gain") == 0 and panel.value("tempo") == 40
  expect panel.value("pan") fails :unknown_parameter("pan")
}

test "a parameter that makes no sense is refused" {
  expect Panel([gain, gain]) fails :duplicate_name("gain")
  expect Panel([Parameter { ..gain, high: each(-63, -60, 11) }]) fails :bad_range("gain")
  expect Panel([Parameter { ..gain, initial: 1 }]) fails :bad_value("gain", 1)
}

test "only a declared value can be set" {
  var panel = Panel([gain])
  panel.set("gain", -57)
  value = each(-63, -58, 15, Int.min_value(), Int.max_value())
  expect panel.set("gain", value) fails :bad_value("gain", _)
  expect panel.value("gain") == -57
}
