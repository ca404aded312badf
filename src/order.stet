// A dispatch order lists the skimmers that are sent out, by their positions in the scenario. An
// earlier one has first call on the tanks.

// No skimmer is sent twice.
pub spec fn has_no_repeats(order: [Size]) -> Bool {
  every later in 0..order.size {
    every earlier in 0..later { order[earlier] != order[later] }
  }
}
