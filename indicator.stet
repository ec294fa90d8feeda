// Takes the filter's counts one at a time, and says what to display.
//
//   counts -> window -> level -> less the zero -> gross -> less the tare -> net

pub module

must only panic explicitly

import ./weighing/scale { Count, Gross, Scale }
import ./weighing/window { Window, are_steady, is_mean }

pub type Settings = scale.Settings
pub type Refusal = scale.Refusal

// A weight is displayed from this far below nought to this far above the capacity.
const underload_divisions = 20
const overload_divisions = 9

pub data Weights { gross_kg: Int, net_kg: Int, is_steady: Bool }
pub type Display = weights(Weights) | sensor_fault | overload | underload

pub type Indicator {
  scale: Scale,
  window: Window,
  // This is the latest reading's level, or none if that wasn't steady.
  steady_level: Count?,
  // This is every count so far. Only the proofs keep it.
  counts: ProofOnly<List<Int>>,
}
  claim @window.follows(@counts, @scale)
  claim (@steady_level is not none) == @is_steady()
  claim if @steady_level is some(level) { is_mean(level, @latest_counts()) }

pub spec fn Indicator.latest_counts(self) -> [Int] {
  @counts[max(@counts.size - @scale.window, 0)..]
}

pub spec fn Indicator.is_steady(self) -> Bool { are_steady(@latest_counts(), @scale) }

pub fn Indicator.new(settings: Settings) -> Indicator fails Refusal {
  claim succeeds == settings.are_valid()
  claim if succeeds { result.scale.has_settings(settings) and result.counts == [] }

  Indicator {
    scale: Scale.new(settings),
    window: Window.new(),
    steady_level: none,
    counts: proof_only([]),
  }
}

// Takes in the filter's next count, and returns what to display.
pub fn Indicator.push(edit self, count: Int) -> Display {
  claim @counts == old @counts + [count]

  @counts = proof_only(@counts + [count])
  latest = Count.of(count) else {
    @window.clear()
    @steady_level = none
    return :sensor_fault
  }

  @steady_level = @window.add(latest, @scale)
  gross_kg = @scale.gross(@steady_level else latest, @scale.empty_count)
  display_for(gross_kg, @steady_level is not none, @scale)
}

fn display_for(gross_kg: Gross, is_steady: Bool, scale: Scale) -> Display {
  if gross_kg > scale.capacity_kg + overload_divisions * scale.division_kg { return :overload }
  if gross_kg < -underload_divisions * scale.division_kg { return :underload }
  :weights(Weights { gross_kg, net_kg: gross_kg, is_steady })
}
