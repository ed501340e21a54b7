// A lemma for the claims of `analyze`.
part of survey

proof fn rain_adds_up(measurements: [Measurement], found: [Storm], tip: Int) {
  require measurements.size == found.size

  spec are_all_shown = every i, storm in found {
    shown_rain(measurements[i]) == storms.rain_clicks(storm.clicks) * tip
  }

  claim if are_all_shown {
    measurements.sum(storm => shown_rain(storm))
      == found.sum(storm => storms.rain_clicks(storm.clicks)) * tip
  }
}
