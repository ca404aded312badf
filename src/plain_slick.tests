// A slow model of one history's slick, and of what a skimmer can draw from it, in cubic meters and
// 64-bit floats. Tests hold slick.stet and response.stet to it, and it calls none of their code.
import ./equipment { Skimmer }

pub data PlainSlick {
  floating: F64,
  evaporated: F64 = 0.0,
  dispersed: F64 = 0.0,
  recovered: F64 = 0.0,
  area: F64 = 0.0,
}

pub fn PlainSlick.weather(edit self, evaporating: F64, wind: F64, viscosity: F64) {
  spread = (@area.powi(2) + 2.0 * 150.0 * @floating.pow(4.0 / 3.0) * 3600.0).sqrt()
  @area = max(@area, min(spread, @floating / 0.0001))

  vapor = @floating * evaporating
  @floating -= vapor
  @evaporated += vapor

  centimeters = 100.0 * @floating / @area
  rate = 0.11 * (wind + 1.0).powi(2) / (1.0 + 50.0 * viscosity.sqrt() * centimeters * 24.0)
  droplets = @floating - @floating / (1.0 + rate)
  @floating -= droplets
  @dispersed += droplets
}

pub fn PlainSlick.recover(edit self, oil: F64) {
  taken = min(oil, @floating)
  @floating -= taken
  @recovered += taken
}

// What a skimmer would pump in an hour, if `share` of that is oil.
pub fn plain_liters(slick: PlainSlick, skimmer: Skimmer, share: F64) -> F64 {
  swept = slick.floating * F64(skimmer.swath) * 0.35 * 3600.0 / slick.area
  above_limit = max(slick.floating - F64(skimmer.limits.min_film) * slick.area, 0.0)
  min(1000.0 * min(swept, above_limit) / share, F64(skimmer.hourly_liters))
}
