// The supply and its magnet. Other modules can't write its fields, so every change to them goes
// through the interlocks here.
import server/store
import ./units { Current }

pub type Supply {
  pub readonly output: Current = 0,  // what the supply drives through its leads
  pub readonly magnet: Current = 0,  // what flows in the coil
}

pub Supply is store.Row

pub fn Supply.new() -> Supply { Supply {} }
