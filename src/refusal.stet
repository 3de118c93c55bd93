// Every ERR that a client can get.
import ./protocol { max_line_size }

pub type Kind =
  | interlock  // The supply won't carry out the command as things stand.
  | malformed  // The command's arguments are wrong.
  | doubt      // A poll can't be answered for now.
  | closing    // The connection is closed after it, so no later line runs.

// A client knows a refusal by its `word`, and never by the name of its case. Both ways of being
// short of helium have the same word, but their advice differs.
pub table Refusal | kind: Kind | word: Str     | explanation: Text {
  busy            | :interlock | "busy"        | "a field change is running, so wait for it or send HOLD"
  ramping         | :interlock | "ramping"     | "a ramp is running, so wait for it or send HOLD"
  settling        | :interlock | "settling"    | "the switch is still warming or cooling"
  mismatch        | :interlock | "mismatch"    | "the output differs from the magnet's current, so ramp to that first"
  low_helium      | :interlock | "low_helium"  | "the ramp would end with less than 500 L of helium, so send FILL or go faster"
  helium_in_use   | :interlock | "low_helium"  | "the ramp or job would end with less than 500 L, so wait for it or send HOLD"
  coil_warm       | :interlock | "coil_warm"   | "the coil is above 5 K, so wait for it to cool"
  quenched        | :interlock | "quenched"    | "the magnet has quenched, so read STATUS and send RESET"
  no_current      | :interlock | "no_current"  | "the magnet has no current to dump"

  usage           | :malformed | "usage"       | "the command has the wrong arguments, so see HELP"
  bad_current     | :malformed | "bad_current" | "a current is 0 to 500 A, with three decimals at most"
  bad_field       | :malformed | "bad_field"   | "a field is 0 to 3 T, with six decimals at most"
  bad_level       | :malformed | "bad_level"   | "a level is 0 to 1000 L, with three decimals at most"
  bad_rate        | :malformed | "bad_rate"    | "a rate is at least 0.001 A/s, with three decimals at most"
  bad_seconds     | :malformed | "bad_seconds" | "a skip is 1 to 86400 whole seconds"

  in_doubt        | :doubt     | "in_doubt"    | "the last change may or may not be saved, so ask again when the disk works"

  // The client may be speaking another protocol, so its later lines mustn't run as commands.
  unknown         | :closing   | "unknown"     | "there's no such command"

  // The client's later commands may depend on the one that failed.
  not_saved       | :closing   | "not_saved"   | "the command couldn't be saved, and had no effect"
  unconfirmed     | :closing   | "unconfirmed" | "the command may or may not have been saved, so check with STATUS"

  // No more lines can be read.
  too_long        | :closing   | "too_long"    | "a line can have {max_line_size} bytes at most"
  unfinished      | :closing   | "unfinished"  | "the last line had no newline, so it wasn't run"
  full            | :closing   | "full"        | "the server has no room for another connection"
}
