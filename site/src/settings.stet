// The listener's choice of tuning and volume, which is kept in her browser.
import json { Json }
import storage
import ./sound/speaker { Speaker }
import ./sound/tuning { Tuning }

pub type Percent = Int where 0 <= it <= 100

data Settings { tuning: Tuning = :slendro, volume: Percent = 90 }
Settings is Json

live saved = storage.slot("settings", Settings {})
pub live tuning = @saved.value.tuning
pub live volume = @saved.value.volume

pub fn set_tuning(chosen: Tuning) { @saved.change(it => it.tuning = chosen) }

pub fn set_volume(chosen: Percent) { @saved.change(it => it.volume = chosen) }

task follow_volume {
  restart on @volume

  Speaker.set_volume(F64(@volume) / 100.0)
}
