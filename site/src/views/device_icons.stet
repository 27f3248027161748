import icons { Icon }
import ../rules/craft { Device, devices_with_role }
import ../rules/mode { Mode }

// A mode at a glance. The vital devices are left out, since they're in every mode. Outside a
// button it should be a tab stop, so that the keyboard can bring up the names too.
pub view DeviceIcons(mode: Mode, is_tab_stop: Bool = false) {
  live devices = mode.running().filter(device => device.role != :vital)
  live names = @devices.map(device => device.label).join(", ")

  <span
    class="devices"
    role="img"
    aria-label={@names}
    tabindex={if is_tab_stop { 0 } else { none }}
    data-tip={if is_tab_stop { @names } else { none }}
  >
    for device in @devices {
      <span class="role-{device.role.name}" data-tip={device.label}>
        <DeviceIcon device={device}/>
        if device.role == :heater { <span class="initial">{initial(device)}</span> }
      </span>
    }
  </span>
}

// The heaters share an icon, so a letter tells them apart.
fn initial(heater: Device) -> Text { heater.label.first_bytes(1) }

pub view HeaterKey() {
  <p class="heater-key">
    for heater in devices_with_role(:heater) {
      <span><span class="initial role-heater">{initial(heater)}</span>" {heater.label}"</span>
    }
  </p>
}

pub view DeviceIcon(device: Device) {
  match device {
    :receiver | :computer => <Icon name={icons.lock}/>
    :low_rate => <Icon name={icons.wifi_low}/>
    :mid_rate => <Icon name={icons.wifi_high}/>
    :high_rate => <Icon name={icons.wifi}/>
    :camera => <Icon name={icons.camera}/>
    :spectrometer => <Icon name={icons.rainbow}/>
    :plasma_probe => <Icon name={icons.activity}/>
    :magnetometer => <Icon name={icons.magnet}/>
    :ray_telescope => <Icon name={icons.telescope}/>
    :dust_counter => <Icon name={icons.sparkles}/>
    :optics_heater | :tank_heater | :port_heater | :keel_heater | :starboard_heater => {
      <Icon name={icons.flame}/>
    }
  }
}
