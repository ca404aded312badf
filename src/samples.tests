// Scenarios for the tests of several modules.
import sim

// Nothing is uncertain here, so its results can be worked out by hand.
pub const steady = """
  spill amount=1000m3
  oil viscosity=10cSt distilled=20% max_water=70%
  weather wind=4m/s waves=0.5m temperature=25C

  """

// Chooses a spill, an oil and weather, from ordinary values and the ends of what's accepted.
pub fn any_spill() -> Text {
  amount = sim.one_of(["300..900m3", "20..5000bbl", "40m3", "0.001m3", "10000000m3"])
  viscosity = sim.one_of(["5..9", "2..300", "0.1", "1000000000"])
  distilled = sim.one_of(["22..28", "0..100", "0", "100"])
  max_water = sim.one_of(["55..75", "0..95", "0", "95"])
  thickening = sim.one_of(["10", "0..30", "0", "30"])
  wind = sim.one_of(["2..8", "0..20", "0", "100"])
  waves = sim.one_of(["0.2..1.4", "0..3", "0", "0..40"])
  temperature = sim.one_of(["26..30", "-2..60", "-2", "60"])
  """
    spill amount={amount}
    oil viscosity={viscosity}cSt distilled={distilled}% max_water={max_water}% thickening={thickening}
    weather wind={wind}m/s waves={waves}m temperature={temperature}C

    """
}
