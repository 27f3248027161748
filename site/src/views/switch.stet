// One device's switch in the cutaway.
import icons { Icon }
import widgets/toasts
import ../desk
import ../rules/craft { Device }
import ../rules/forecast { is_device_too_cold }
import ../wording { watts }
import ./device_icons { DeviceIcon }

pub view Switch(device: Device) {
  live is_cold = is_device_too_cold(desk.draft, desk.shown_year, device)

  fn press() {
    if device.role == :vital {
      toasts.show("{device.label} stays on. Without it, no command could reach the probe again.")
    } else {
      desk.press(device)
    }
  }

  <button
    class="plain switch role-{device.role.name}"
    class.frozen={@is_cold}
    role="switch"
    aria-label={device.label}
    aria-checked={desk.switches.is_on(device)}
    on.click={press()}
    on.pointerenter={if not event.touch { desk.eye(device) }}
    on.pointerleave={desk.eye(none)}
    on.focus={desk.eye(device)}
    on.blur={desk.eye(none)}
  >
    <span class="lamp">
      if @is_cold { <Icon name={icons.snowflake}/> } else { <DeviceIcon device={device}/> }
    </span>
    <span class="name">{device.label}</span>
    <span class="draw">{watts(device.draw)}</span>
  </button>
}
