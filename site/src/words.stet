// How the screens write weights and shares.
import locale

pub fn grams(amount: Int) -> Text { "{locale.number(amount)} g" }
