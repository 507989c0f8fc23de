// The older C module in legacy/, which legacy.c connects to this port.
import ./amount { Amount, Natural }

pub type Paise = Int where 0 <= it <= 99
pub data Split { rupees: Natural, paise: Paise }

pub port Legacy {
  split(amount: Amount) readonly -> Split

  // The fixed English pattern. It's only for comparison, and is never released.
  fixed_wording(amount: Amount) readonly -> Text
}
