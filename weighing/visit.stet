// Remembers enough of a lorry's time on the deck to decide what its ticket says.

must not panic

import ./scale { Gross, Scale, TareKg }

// What the indicator makes of a count. An overload or an underload still has a gross.
pub type Reading = sensor_fault | moving(Gross) | steady(Gross)

pub data Weighing {
  gross_kg: Int,
  tare_kg: Int,
  net_kg: Int,
  // This is the last steady gross before the visit, or 0 if there was none or it was then zeroed.
  empty_deck_kg: Int = 0,
}

pub type Outcome = weighed(Weighing) | sensor_fault | overload | unsettled

// A gross of this many divisions means that something is on the deck.
const start_divisions = 20

// A visit ends below this. The gap keeps a load that wavers at the start from ending its own visit.
const end_divisions = 19

pub fn Reading.starts_visit(self, scale: Scale) -> Bool {
  self is :moving(kg) | :steady(kg) and kg >= start_divisions * scale.division_kg
}

pub fn Reading.ends_visit(self, scale: Scale) -> Bool {
  self is :steady(kg) and kg < end_divisions * scale.division_kg
}

pub type Visit {
  had_fault: Bool,
  // A visit starts above nought, so this can start at 0.
  heaviest_kg: Gross,
  heaviest_steady_kg: Gross?,
  // Only the proofs keep these.
  pub readonly readings: ProofOnly<List<Reading>>,
}
  claim @had_fault == @readings.has(:sensor_fault)
  claim every reading in @readings { not reading.exceeds(10 * @heaviest_kg) }
  claim @heaviest_kg == 0
    or @readings.has(:moving(@heaviest_kg))
    or @readings.has(:steady(@heaviest_kg))
  claim match @heaviest_steady_kg {
    some(kg) => kg > 0 and is_heaviest_steady(kg, @readings)
    none => every reading in @readings { reading is not :steady(_) }
  }

// Says that it has a gross of more than that many tenths of a kilogram.
pub spec fn Reading.exceeds(self, tenths: Int) -> Bool {
  self is :moving(kg) | :steady(kg) and 10 * kg > tenths
}

pub spec fn is_heaviest_steady(kg: Int, readings: [Reading]) -> Bool {
  (any reading in readings { reading is :steady(each) and each == kg })
    and every reading in readings {
      if reading is :steady(each) { each <= kg }
    }
}

// Says that the outcome is the first that applies to a visit with those readings.
pub spec fn is_outcome(outcome: Outcome, readings: [Reading], tare_kg: Int?, scale: Scale) -> Bool {
  limit_kg = scale.capacity_kg + 9 * scale.division_kg
  if readings.has(:sensor_fault) { return outcome is :sensor_fault }
  if any reading in readings { reading is :steady(kg) and kg > limit_kg } {
    return outcome is :overload
  }

  match outcome {
    :weighed(weighing) => is_heaviest_steady(weighing.gross_kg, readings)
      and is_settled(weighing.gross_kg, readings)
      and tare_kg == weighing.tare_kg
      and weighing.net_kg == weighing.gross_kg - weighing.tare_kg
    :unsettled => every reading in readings {
      if reading is :steady(kg) { not is_settled(kg, readings) }
    }
    :sensor_fault | :overload => false
  }
}

// Says that no gross is more than a tenth above this one.
pub spec fn is_settled(kg: Int, readings: [Reading]) -> Bool {
  every reading in readings { not reading.exceeds(11 * kg) }
}

pub fn Visit.new() -> Visit {
  claim result.readings == []

  Visit { had_fault: false, heaviest_kg: 0, heaviest_steady_kg: none, readings: proof_only([]) }
}

// Takes in each reading from the one that starts the visit, but not the one that ends it.
pub fn Visit.add(edit self, reading: Reading) {
  require if reading is :steady(kg) { kg > 0 }

  claim @readings == old @readings + [reading]

  @readings = proof_only(@readings + [reading])
  match reading {
    :sensor_fault => @had_fault = true
    :moving(kg) => @heaviest_kg = max(@heaviest_kg, kg)
    :steady(kg) => {
      @heaviest_kg = max(@heaviest_kg, kg)
      @heaviest_steady_kg = max(@heaviest_steady_kg else kg, kg)
    }
  }
}

pub fn Visit.outcome(self, tare_kg: TareKg, empty_deck_kg: Gross, scale: Scale) -> Outcome {
  claim is_outcome(result, @readings, tare_kg, scale)
  claim if result is :weighed(weighing) { weighing.empty_deck_kg == empty_deck_kg }

  if @had_fault { return :sensor_fault }

  gross_kg = @heaviest_steady_kg else return :unsettled
  if scale.is_overload(gross_kg) { return :overload }

  // The deck bore much more than it ever did at rest, so the lorry may have stood only partly on.
  if 10 * @heaviest_kg > 11 * gross_kg { return :unsettled }

  :weighed(Weighing { gross_kg, tare_kg, net_kg: gross_kg - tare_kg, empty_deck_kg })
}
