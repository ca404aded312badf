import ./rows { lanes }

// What was collected in each lane of a batch, in cubic meters. `liquid` is the oil and the water.
pub data Collected { oil: [F64; lanes] = [0.0; lanes], liquid: [F64; lanes] = [0.0; lanes] }
