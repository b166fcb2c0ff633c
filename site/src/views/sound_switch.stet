import icons { Icon }
import ../state/sound

pub view SoundSwitch() {
  live label = if sound.is_on { "Turn sound off" } else { "Turn sound on" }

  <button class="icon" aria-label={@label} data-tip={@label} on.click={sound.toggle()}>
    <Icon name={if sound.is_on { icons.volume_2 } else { icons.volume_x }}/>
  </button>
}
