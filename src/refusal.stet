// Why the supply won't carry out a command. The client gets the case's word and its explanation.
pub table Refusal | explanation: Str {
  busy            | "a field change is running, so wait for it or send HOLD"
  ramping         | "a ramp is running, so wait for it or send HOLD"
  settling        | "the switch is still warming or cooling"
  mismatch        | "the output differs from the magnet's current, so ramp to that first"
  low_helium      | "the ramp would end with less than 500 L of helium, so send FILL or go faster"
  helium_in_use   | "the ramp or job would end with less than 500 L, so wait for it or send HOLD"
  coil_warm       | "the coil is above 5 K, so wait for it to cool"
  quenched        | "the magnet has quenched, so read STATUS and send RESET"
  no_current      | "the magnet has no current to dump"
}

// Both ways of being short of helium are `low_helium` to a client, but their advice differs.
pub fn Refusal.word(self) -> Str {
  if self is :helium_in_use { "low_helium" } else { @name }
}
