fn named(names: [Str]) -> Channels {
  names.map(name => Channel { name, centre_hz: 1, bandwidth_hz: 0 })
}

expect by_name(named(["b", "c", "a"])) == named(["a", "b", "c"])
expect by_name(named(["a", "b", "a"])) is none

expect is_name("Mic 1 (Zoë)") and is_name("a".repeat(100))
expect not is_name(each("", "  ", "a\nb")) and not is_name("a".repeat(101))
