// The line under the cutaway, which says what the switch under the pointer would do.
import ../desk
import ../rules/craft { Device }
import ../rules/downlink { sent }
import ../rules/forecast { years_it_lasts }
import ../wording { bit_rate, watts, years }

pub view Caption() {
  <p class="caption">
    match desk.preview {
      :of(device) => <WhatIf device={device}/>
      :withheld => "The probe is switching, so there's no preview yet."
      :idle if desk.is_changed => "▲ and ▼ show how each bay differs from the present mode, in °C."
      :idle => {
        <b>"Press a switch."</b>
        " Whatever you turn off saves power, and stops warming its neighbors."
      }
    }
  </p>
}

view WhatIf(device: Device) {
  live flipped = desk.draft_if_pressed(device)
  live saving = desk.draft.load() - @flipped.load()
  live lasts = years_it_lasts(@flipped, desk.shown_year)

  if device.role == :vital {
    <b>{device.label}</b>
    " is never switched off."
  } else {
    if desk.shown_year > desk.year { "In {desk.shown_year}: " }
    <b>"{device.label} {if @flipped.is_on(device) { "on" } else { "off" }}"</b>
    " would {if @saving > 0 { "save" } else { "cost" }} {watts(@saving.abs())}, "
    "send home {bit_rate(sent(@flipped, desk.shown_year))}, and "
    if @lasts == 0 { <b class="alarm">"not be viable."</b> } else { <b>"last {years(@lasts)}."</b> }
  }
}
