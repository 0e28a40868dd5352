// The controls for the tuning and the volume.
import ../settings
import ../sound/tuning { Tuning }

pub view SoundSettings() {
  <div class="settings">
    <div class="segmented" role="group" aria-label="Tuning">
      for tuning in Tuning.all {
        <button
          aria-pressed={tuning == settings.tuning}
          data-tip={tuning.mood}
          on.click={settings.set_tuning(tuning)}
        >
          {tuning.title}
        </button>
      }
    </div>
    <label>
      "Volume"
      <input
        type="range"
        min="0"
        max="100"
        value={settings.volume}
        on.input={settings.set_volume(value)}
      />
    </label>
  </div>
}
