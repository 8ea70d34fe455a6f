fn speed_of(metres: Metres, duration: Duration) -> Text {
  Flight { released: Moment.epoch(), arrived: Moment.epoch() + duration, metres }.speed_text()
}

expect speed_of(120_000, 100m) == "1200.000"
expect speed_of(480_250, 6h + 10m + 30s) == "1296.221"
expect speed_of(2, 3m) == "0.667"
expect speed_of(1, 2_000m) == "0.001"
expect speed_of(1, 2_001m) == "0.000"
expect speed_of(20_040_000, 1us) == "1202400000000000.000"
