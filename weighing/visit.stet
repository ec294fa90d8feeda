// Remembers enough of a lorry's time on the deck to decide what its ticket says.

must not panic

import ./scale { Gross, Scale, Tare }

// What the indicator makes of a count. An overload or an underload still has a gross.
pub type Reading = sensor_fault | moving(Gross) | steady(Gross)

pub data Weighing { gross_kg: Int, tare_kg: Int, net_kg: Int }
pub type Outcome = weighed(Weighing) | sensor_fault | overload | unsettled

// A gross of this many divisions means that something is on the deck.
const visit_divisions = 20

pub fn Reading.starts_visit(self, scale: Scale) -> Bool {
  self is :moving(kg) | :steady(kg) and kg >= visit_divisions * scale.division_kg
}

pub fn Reading.ends_visit(self, scale: Scale) -> Bool {
  self is :steady(kg) and kg < visit_divisions * scale.division_kg
}

// A visit starts above nought, so its first gross always replaces the 0 here.
pub type Visit { had_fault: Bool, heaviest_kg: Gross, heaviest_steady_kg: Gross? }

pub fn Visit.new() -> Visit {
  Visit { had_fault: false, heaviest_kg: 0, heaviest_steady_kg: none }
}

// Takes in each reading from the one that starts the visit, but not the one that ends it.
pub fn Visit.add(edit self, reading: Reading) {
  match reading {
    :sensor_fault => @had_fault = true
    :moving(kg) => @heaviest_kg = max(@heaviest_kg, kg)
    :steady(kg) => {
      @heaviest_kg = max(@heaviest_kg, kg)
      @heaviest_steady_kg = max(@heaviest_steady_kg else kg, kg)
    }
  }
}

pub fn Visit.outcome(self, tare_kg: Tare, scale: Scale) -> Outcome {
  if @had_fault { return :sensor_fault }

  gross_kg = @heaviest_steady_kg else return :unsettled
  if scale.is_overload(gross_kg) { return :overload }

  // The deck bore much more than it ever did at rest, so the lorry may have stood only partly on.
  if 10 * @heaviest_kg > 11 * gross_kg { return :unsettled }

  :weighed(Weighing { gross_kg, tare_kg, net_kg: gross_kg - tare_kg })
}
