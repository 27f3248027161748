// A field for a whole number, which keeps the old one if what's typed won't do.
import widgets/toasts

// on.type sends the text as it's typed, and then none once it has been entered or dropped.
pub view NumberField(label: Str, number: Int, low: Int, high: Int, on.type: Text?, on.enter: Int) {
  var unentered: Text? = none

  fn hold(typed: Text?) {
    @unentered = typed
    on.type(typed)
  }

  fn enter(typed: Str) {
    hold(none)
    if whole_number(typed) is some(entered) and low <= entered <= high {
      on.enter(entered)
    } else {
      toasts.show("{label} must be a whole number from {low} to {high}.", kind: :error)
    }
  }

  <label>
    {label}
    <input
      inputmode="numeric"
      value={@unentered else "{number}"}
      on.input={hold(value)}
      on.change={enter(value)}
      on.blur={hold(none)}
    />
  </label>
}

// The page puts commas between the thousands, so they may be typed there, and nowhere else.
fn whole_number(typed: Str) -> Int? {
  number = try typed.trim().replace(",", "").to_int()
  if typed.has(',') and typed.trim() != number.with_commas() { none } else { number }
}

test whole_number {
  " 375 " => 375
  "2,000" => 2_000
  "1,5"   => none
  "1.5"   => none
  "1e3"   => none
  ""      => none
}
