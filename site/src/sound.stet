// The clatter of enamel, and the switch that silences it.
import browser
import icons { Icon }
import storage
import ./keys
import ./world { Knock }

// A struck bowl's overtones aren't whole multiples of its note, which is what makes it clang.
const overtones = [1.0, 2.32, 3.87]

// A knock at this speed, in cm/s, is as loud as any.
const loudest_speed = 450.0

live is_on = storage.slot("nest-the-basins.sound", true)
var audio: AudioContext? = none

// A browser allows sound only after a click or a key press, so the player's moves call this.
pub fn wake() {
  if @audio is none and @is_on.value and window.supports("AudioContext") { @audio = AudioContext() }
}

// Wide basins ring lower. Straw and stone damp the note.
pub fn clang(knock: Knock) {
  pitch = 24_000.0 / F64(knock.width)
  volume = 0.2 * min(knock.speed / loudest_speed, 1.0)
  seconds = if knock.is_on_metal() { 0.7 } else { 0.16 }
  for overtone in overtones {
    ring(pitch * overtone, volume / overtone, seconds / overtone.sqrt())
  }
}

// Up to three rising notes, such as one for each star.
pub fn chime(notes: Int) {
  for i, pitch in [523.25, 659.25, 783.99][..notes] { ring(pitch, 0.16, 1.1, delay: 0.16 * F64(i)) }
}

fn ring(pitch: F64, volume: F64, seconds: F64, delay: F64 = 0.0) {
  if not @is_on.value { return }
  context = @audio else return
  start = context.current_time + delay
  tone = OscillatorNode(context, frequency: pitch)
  fade = GainNode(context)
  fade.gain.set_value_at_time(volume, start)
  fade.gain.exponential_ramp_to_value_at_time(0.0005, start + seconds)
  tone.connect(fade)
  fade.connect(context.destination)
  tone.start(start)
  tone.stop(start + seconds)
}

pub view SoundSwitch() {
  <button
    class="ghost icon"
    aria-label="Sound"
    aria-pressed={@is_on.value}
    on.click={
      @is_on.set(not @is_on.value)
      wake()
      keys.focus_toss_after(event)
    }
  >
    <Icon name={if @is_on.value { icons.volume_2 } else { icons.volume_x }}/>
  </button>
}
