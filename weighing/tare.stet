// Keeps the tare, and decides which one a ticket takes and when it's cleared. A tare is used by a
// load that stands steady while it's in force.

must not panic

import ./scale { TareKg }

// What became of the tare that was in force at the visit's last steady reading. One that has been
// replaced still goes on the ticket, and the new one is for the next lorry.
type LastUsed = nothing | still_in_force | replaced(TareKg)

pub type Tare { pub readonly kg: TareKg, last_used: LastUsed }

// Says that the visit has had a steady reading since the tare in force was entered.
pub spec fn Tare.is_used(self) -> Bool { @last_used is :still_in_force }

// Returns the tare that was in force at the visit's last steady reading, if it has had one.
pub spec fn Tare.last_used_kg(self) -> Int? {
  match @last_used {
    :nothing => none
    :still_in_force => @kg
    :replaced(kg) => kg
  }
}

pub fn Tare.new() -> Tare { Tare { kg: 0, last_used: :nothing } }

pub fn Tare.enter(edit self, kg: TareKg) {
  if @last_used is :still_in_force { @last_used = :replaced(@kg) }
  @kg = kg
}

// Call this for each of a visit's steady readings.
pub fn Tare.mark_used(edit self) { @last_used = :still_in_force }

// Returns the tare for the visit's ticket, and clears the one in force if the visit used it.
pub fn Tare.end_visit(edit self) -> TareKg {
  match replace(edit @last_used, :nothing) {
    :nothing => @kg
    :still_in_force => replace(edit @kg, 0)
    :replaced(kg) => kg
  }
}
