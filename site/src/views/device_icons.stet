import icons { Icon }
import ../rules/craft { Device }
import ../rules/mode { Mode }

// A mode at a glance. The vital devices are left out, since they're in every mode.
pub view DeviceIcons(mode: Mode) {
  live devices = mode.running().filter(device => device.role != :vital)

  <span class="devices" role="img" aria-label={@devices.map(device => device.label).join(", ")}>
    for device in @devices {
      <span class="role-{device.role.name}" data-tip={device.label}>
        <DeviceIcon device={device}/>
      </span>
    }
  </span>
}

pub view DeviceIcon(device: Device) {
  match device {
    :receiver | :computer => <Icon name={icons.lock}/>
    :low_rate => <Icon name={icons.wifi_low}/>
    :mid_rate => <Icon name={icons.wifi_high}/>
    :high_rate => <Icon name={icons.wifi}/>
    :camera => <Icon name={icons.camera}/>
    :spectrometer => <Icon name={icons.rainbow}/>
    :plasma_probe => <Icon name={icons.activity}/>
    :magnetometer => <Icon name={icons.magnet}/>
    :ray_telescope => <Icon name={icons.telescope}/>
    :dust_counter => <Icon name={icons.sparkles}/>
    :optics_heater | :tank_heater | :port_heater | :keel_heater | :starboard_heater => {
      <Icon name={icons.flame}/>
    }
  }
}
