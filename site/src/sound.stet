// The page's few sounds. Each scent has a note, so every mixture is also a chord.
import storage
import ./loudspeaker { Loudspeaker, Note }
import ./rules/scents { Mix, Scent }

live setting = storage.slot("sound", true, shows_notice: false)
pub live is_on = @setting.value

pub fn toggle() { @setting.set(not @is_on) }

// Danger is the one that clashes with the rest, and not is the lowest.
table pitch(scent: Scent) -> F64 {
  :you    => 659.3
  :me     => 523.3
  :gift   => 392.0
  :danger => 370.0
  :denial => 220.0
}

pub fn clink(scent: Scent) { tone(pitch(scent) * 2.0, length: 0.25, volume: 0.04) }

pub fn pop(bottles: Mix) {
  for i, scent in bottles.scents() {
    tone(pitch(scent) * 0.7, length: 0.09, volume: 0.16, delay: 0.07 * F64(i), slide: 2.4)
  }
}

pub fn chord(smelled: Mix) {
  for i, scent in smelled.scents() {
    tone(pitch(scent), length: 1.8, volume: 0.06, delay: 0.05 * F64(i))
  }
}

fn tone(frequency: F64, length: F64, volume: F64, delay: F64 = 0.0, slide: F64 = 1.0) {
  if not @is_on { return }
  Loudspeaker.play(Note { frequency, length, volume, delay, slide })
}
