import ./helpers { at, span }

test "a retired logger is left out of a new incident only if its window begins after the retirement" {
  retirement = Retirement { at: at(10), handed_over: [span(5, 10)], waiting: Set() }
  look = Look { logger: "volts", is_running: false, saved: [], retirement }
  expect look.is_expected(Incident { window: span(10, 14), triggers: [] })
  expect not look.is_expected(Incident {
    window: Span { from: at(10) + 1us, to: at(14) },
    triggers: [],
  })
}
