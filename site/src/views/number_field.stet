// A field for a whole number, which keeps the old one if what's typed won't do.
import widgets/toasts

// `unentered` is the text that's been typed and not yet entered. A caller that has to know it
// passes a var, and otherwise the field has its own.
pub view NumberField(
  label: Str,
  number: Int,
  low: Int,
  high: Int,
  edit unentered: Text? = none,
  on.enter: Int,
) {
  fn enter(typed: Str) {
    @unentered = none
    if whole_number(typed) is some(entered) and low <= entered <= high {
      on.enter(entered)
    } else {
      toasts.show("{label} must be a whole number from {low} to {high}.", kind: :error)
    }
  }

  <label>
    {label}
    <input
      inputmode="numeric"
      value={@unentered else "{number}"}
      on.input={@unentered = value}
      on.change={enter(value)}
      on.blur={@unentered = none}
    />
  </label>
}

// The page puts commas between the thousands, so they may be typed there, and nowhere else.
fn whole_number(typed: Str) -> Int? {
  number = try typed.trim().replace(",", "").to_int()
  if typed.has(',') and typed.trim() != number.with_commas() { none } else { number }
}

test whole_number {
  " 375 " => 375
  "2,000" => 2_000
  "1,5"   => none
  "1.5"   => none
  "1e3"   => none
  ""      => none
}
