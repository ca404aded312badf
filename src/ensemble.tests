// The slow models count the histories a batch at a time, and the last may have lanes to spare.
pub fn lanes_used(ensemble: Ensemble, index: Size) -> Size {
  min(lanes, ensemble.histories - index * lanes)
}
