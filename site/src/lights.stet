// A bridge is kept dark at night, whatever the computer on it is set to.
import icons { Icon }

// `usual` follows the device. `unchanged` leaves it to what was stored when the page loaded, which
// the style sheet applies before anything is shown, so that the screen never flashes white.
pub type Lights = unchanged | usual | night

pub var choice = Lights.unchanged

pub view NightSwitch() {
  var is_night = Storage.get(:device, "lights") == "night"

  fn switch() {
    @is_night = not @is_night
    @choice = if @is_night { :night } else { :usual }
    _ = Storage.set(:device, "lights", @choice.name)
  }

  <button
    class="ghost icon"
    aria-label="Night colors"
    aria-pressed={@is_night}
    data-tip="Night colors"
    on.click={switch()}
  >
    <Icon name={icons.moon}/>
  </button>
}
