// Whether the sound is on. Every sound goes through here.
import storage
import ./speaker { Sound, Speaker }

live muted = storage.slot("muted", false)
pub live is_muted = @muted.value

pub fn toggle_mute() {
  Speaker.play(:hush)
  @muted.set(not @is_muted)
}

// A hush gets through even when the sound is off, since another tab may have turned it off.
pub fn play(sound: Sound) {
  if not @is_muted or sound == :hush { Speaker.play(sound) }
}
