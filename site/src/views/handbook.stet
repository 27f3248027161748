// Explains the page, and gives the figures of each device.
import widgets/dialog
import ../rules/craft { Device, cold_limit, fuel_limit }
import ../sheet { Row, Section }
import ../wording { bit_rate, degrees, milliwatts }
import ./figures { Figures }

pub view Handbook(on.close) {
  <dialog.Dialog class="handbook" aria-label="Handbook" on.close={on.close()}>
    <header>
      <h2>"Flying the Petrel"</h2>
      <button class="ghost" on.click={on.close()}>"Close"</button>
    </header>
    <ol>
      <li>
        <b>"Draft a mode"</b>
        " with the switches, and see how long it lasts and what gives out first."
      </li>
      <li>
        <b>"Send it to the probe."</b>
        " The commands are put in an order that the generator can bear."
      </li>
      <li>
        <b>"Fly on"</b>
        " until the mode is about to fail, and then find a leaner one. The log keeps score."
      </li>
      <li>
        <b>"Or plan it first."</b>
        " In Plan, add drafts for later years or ask for a suggestion, and follow it step by step."
      </li>
    </ol>
    <p>
      "Every watt that a device draws becomes heat in its bay. The arrows show it crossing to colder bays, on its way out to space. "
      "A mode is " <b>"viable"</b>
      " if the generator covers its load, each fuel line is at {degrees(fuel_limit)}C or more all along its length, and nothing that's running is below its cold limit."
    </p>
    <p>
      "The radio's rates are for the first year, and fall as the probe recedes. There's no recorder, so data that doesn't fit in the link is lost."
    </p>
    <Figures section={device_figures()}/>
  </dialog.Dialog>
}

fn device_figures() -> Section {
  rows = Device.all.map(device => Row {
    cells: [
      device.label,
      milliwatts(device.draw),
      if device.surge > 0 { milliwatts(device.surge) } else { "–" },
      if device.rate > 0 { bit_rate(device.rate) } else { "–" },
      cold_limit(device).map(degrees) else "–",
    ],
  })

  Section { title: "Devices", headings: ["Device", "Draw", "Surge", "Data", "Cold limit"], rows }
}
