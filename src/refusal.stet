// Why the supply won't carry out a command. The client gets the case's name and its explanation.
pub table Refusal | explanation: Str {
  ramping         | "a ramp is running, so wait for it or send HOLD"
}
